<svg viewBox="0 0 64 64" aria-hidden="true" stroke="#44362b" stroke-width="2" stroke-linecap="round" stroke-linejoin="round">
  <path d="M24 44 L24 51 L38 57" fill="none"/>
  <rect x="11" y="3" width="26" height="35" rx="6" fill="#eaf6ff"/>
  <path d="M11 16 Q17 12 24 16 Q31 20 37 16 L37 32 Q37 38 31 38 L17 38 Q11 38 11 32 Z" fill="#62b5ec"/>
  <rect x="16" y="38" width="16" height="7" rx="2" fill="#8cc063"/>
  <path d="M51 32 C55 40 59 44 59 49 C59 59 43 59 43 49 C43 44 47 40 51 32 Z" fill="#62b5ec"/>
</svg>
