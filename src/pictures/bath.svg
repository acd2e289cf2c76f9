<svg viewBox="0 0 64 64" aria-hidden="true" stroke="#44362b" stroke-width="2" stroke-linecap="round" stroke-linejoin="round">
  <path d="M10 33 Q32 8 54 33 Z" fill="#f2d48a"/>
  <path d="M17 52 L14 58 M47 52 L50 58 M26 28 L27 28 M36 26 L37 26 M20 13 L20 14 M33 8 L33 9 M45 14 L45 15" fill="none"/>
  <path d="M7 36 L57 36 Q56 53 42 53 L22 53 Q8 53 7 36 Z" fill="#62b5ec"/>
  <rect x="4" y="32" width="56" height="6" rx="3" fill="#eaf6ff"/>
</svg>
