<svg xmlns="http://www.w3.org/2000/svg" viewBox="0 0 32 32">
  <rect width="32" height="32" rx="7" fill="#1d2a63"/>
  <path d="M5 24 10 13 16 10 22 13 27 24" fill="none" stroke="#f8fbff" stroke-width="6"/>
  <path d="M5 24 10 13 16 10 22 13 27 24" fill="none" stroke="#ff5f1f" stroke-width="1.6"/>
</svg>
