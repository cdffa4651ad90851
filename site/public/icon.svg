<svg xmlns="http://www.w3.org/2000/svg" viewBox="0 0 32 32" fill="none" stroke-width="4" stroke-linecap="round">
  <rect width="32" height="32" rx="7" fill="#2b3585"/>
  <path d="M6 16C16 16 16 24 26 24" stroke="#b7bfee"/>
  <path d="M6 16C16 16 16 8 26 8" stroke="#3cc79a"/>
</svg>
