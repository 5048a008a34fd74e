<svg xmlns="http://www.w3.org/2000/svg" viewBox="0 0 32 32">
  <rect x="5" y="5" width="22" height="22" rx="4" fill="#0f766e" transform="rotate(45 16 16)"/>
  <path d="M16 10v12M10 16h12" stroke="#fff" stroke-width="3" stroke-linecap="round"/>
  <circle cx="26" cy="6" r="5" fill="#f59e0b"/>
</svg>
