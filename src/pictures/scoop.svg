<svg viewBox="0 0 64 64" aria-hidden="true" stroke="#44362b" stroke-width="2" stroke-linecap="round" stroke-linejoin="round">
  <path d="M33 26 L52 6 Q60 3 58 12 L38 31 Z" fill="#e8645a"/>
  <path d="M24 17 L47 40 Q39 54 24 60 L4 40 Q10 25 24 17 Z" fill="#7fcfc4"/>
  <path d="M25 28 L14 39 M30 34 L19 45 M36 39 L25 50" fill="none"/>
  <path d="M44 58 Q48 52 52 58 Q56 62 60 56 M52 48 Q55 43 60 46" fill="none"/>
</svg>
