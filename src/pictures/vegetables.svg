<svg viewBox="0 0 64 64" aria-hidden="true" stroke="#44362b" stroke-width="2" stroke-linecap="round" stroke-linejoin="round">
  <path d="M41 22 Q36 8 45 3 Q51 11 41 22 Z" fill="#8cc063"/>
  <path d="M42 23 Q56 28 61 19 Q53 13 42 23 Z" fill="#8cc063"/>
  <path d="M41 23 Q45 7 58 6 Q57 19 41 23 Z" fill="#5fa648"/>
  <path d="M29 20 C39 14 50 25 44 35 Q30 52 5 59 Q12 34 29 20 Z" fill="#f58a2e"/>
  <path d="M24 26 L30 32 M32 45 L27 40 M15 39 L19 43" fill="none"/>
</svg>
