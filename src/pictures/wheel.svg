<svg viewBox="0 0 64 64" aria-hidden="true" stroke="#44362b" stroke-width="2" stroke-linecap="round" stroke-linejoin="round">
  <circle cx="32" cy="28" r="24" fill="#8cc063"/>
  <circle cx="32" cy="28" r="18" fill="#fff6e6"/>
  <path d="M32 10 L32 46 M14 28 L50 28 M19 15 L45 41 M45 15 L19 41" fill="none"/>
  <path d="M32 28 L44 60 L20 60 Z" fill="#f2c94c"/>
  <circle cx="32" cy="28" r="4" fill="#e8645a"/>
</svg>
