<svg xmlns="http://www.w3.org/2000/svg" viewBox="0 0 32 32">
  <rect width="32" height="32" rx="7" fill="#d9783f"/>
  <path d="M7 32Q7 7 32 7M19 32Q19 19 32 19" fill="none" stroke="#5c2412" stroke-width="6" stroke-dasharray="3 2"/>
</svg>
