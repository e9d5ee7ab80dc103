<svg xmlns="http://www.w3.org/2000/svg" viewBox="0 0 32 32">
  <rect width="32" height="32" rx="7" fill="#1d6b68"/>
  <g stroke="#20303a" stroke-width="1.5" stroke-linejoin="round">
    <rect x="5" y="9" width="22" height="15" rx="2" fill="#ffd666"/>
    <path d="m5 10 11 8 11-8" fill="none"/>
  </g>
</svg>
