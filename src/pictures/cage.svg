<svg viewBox="0 0 64 64" aria-hidden="true" stroke="#44362b" stroke-width="2" stroke-linecap="round" stroke-linejoin="round">
  <path d="M7 46 L7 28 Q7 18 17 18 L43 18 Q53 18 53 28 L53 46 Z" fill="#fff6e6"/>
  <path d="M16 19 L16 46 M25 18 L25 46 M35 18 L35 46 M44 19 L44 46 M23 18 Q30 6 37 18" fill="none"/>
  <rect x="4" y="45" width="52" height="13" rx="3" fill="#a98be0"/>
  <circle cx="52" cy="17" r="8" fill="#cdeaff"/>
  <circle cx="56" cy="33" r="5" fill="#cdeaff"/>
  <circle cx="44" cy="6" r="3" fill="#cdeaff"/>
  <circle cx="9" cy="11" r="5" fill="#cdeaff"/>
</svg>
