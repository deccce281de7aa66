<svg xmlns="http://www.w3.org/2000/svg" viewBox="0 0 32 32" stroke="#27304a" stroke-width="2">
  <g transform="rotate(8 16 16)">
    <circle cx="9" cy="26" r="4" fill="#fffaf0"/>
    <circle cx="23" cy="26" r="4" fill="#fffaf0"/>
    <rect x="6" y="2" width="20" height="19" rx="5" fill="#ffc247"/>
    <path d="M 11 17 L 16 6 L 21 17 M 13 14 H 19" fill="none" stroke-width="2.5" stroke-linejoin="round"/>
  </g>
</svg>
