<svg viewBox="0 0 64 64" aria-hidden="true" stroke="#44362b" stroke-width="2" stroke-linecap="round" stroke-linejoin="round">
  <circle cx="16" cy="16" r="8" fill="#f4b6b6"/>
  <circle cx="48" cy="16" r="8" fill="#f4b6b6"/>
  <path d="M32 12 C46 12 52 22 54 31 C64 44 52 58 32 58 C12 58 0 44 10 31 C12 22 18 12 32 12 Z" fill="#eaa24f"/>
  <path d="M32 30 C38 40 48 35 56 44 C53 53 44 58 32 58 C20 58 11 53 8 44 C16 35 26 40 32 30 Z" fill="#fff6e6"/>
  <circle cx="22" cy="29" r="2" fill="#44362b"/>
  <circle cx="42" cy="29" r="2" fill="#44362b"/>
  <ellipse cx="32" cy="40" rx="3" ry="2" fill="#ec7f8c"/>
  <path d="M25 46 Q29 50 32 44 Q35 50 39 46" fill="none"/>
</svg>
