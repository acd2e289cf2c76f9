<svg viewBox="0 0 64 64" aria-hidden="true" stroke="#44362b" stroke-width="2" stroke-linecap="round" stroke-linejoin="round">
  <ellipse cx="17" cy="30" rx="6" ry="5" fill="#f2c94c"/>
  <ellipse cx="47" cy="30" rx="6" ry="5" fill="#8cc063"/>
  <ellipse cx="32" cy="16" rx="4" ry="6" fill="#f2c94c"/>
  <ellipse cx="24" cy="23" rx="6" ry="5" fill="#c98a4b"/>
  <ellipse cx="40" cy="23" rx="6" ry="5" fill="#eaa24f"/>
  <ellipse cx="32" cy="29" rx="7" ry="5" fill="#fff6e6"/>
  <path d="M9 33 L55 33 L60 53 Q32 59 4 53 Z" fill="#e8645a"/>
  <ellipse cx="32" cy="45" rx="9" ry="4" fill="#fff6e6"/>
</svg>
