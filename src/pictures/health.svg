<svg viewBox="0 0 64 64" aria-hidden="true" stroke="#44362b" stroke-width="2" stroke-linecap="round" stroke-linejoin="round">
  <path d="M32 58 C14 44 4 34 4 22 C4 6 25 2 32 17 C39 2 60 6 60 22 C60 34 50 44 32 58 Z" fill="#f58f9d"/>
  <path d="M28 23 L36 23 L36 30 L43 30 L43 38 L36 38 L36 45 L28 45 L28 38 L21 38 L21 30 L28 30 Z" fill="#ffffff"/>
</svg>
