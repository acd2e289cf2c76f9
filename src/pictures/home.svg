<svg viewBox="0 0 64 64" aria-hidden="true" stroke="#44362b" stroke-width="2" stroke-linecap="round" stroke-linejoin="round">
  <rect x="43" y="9" width="8" height="16" fill="#c98a4b"/>
  <rect x="11" y="30" width="42" height="28" fill="#fff0c2"/>
  <path d="M3 32 L32 6 L61 32 Z" fill="#e8645a"/>
  <rect x="18" y="40" width="12" height="18" fill="#62b5ec"/>
  <rect x="37" y="39" width="10" height="10" fill="#eaf6ff"/>
</svg>
