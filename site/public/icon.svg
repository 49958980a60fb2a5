<svg xmlns="http://www.w3.org/2000/svg" viewBox="0 0 32 32" fill="none" stroke-width="4" stroke-linecap="round" stroke-linejoin="round">
  <rect width="32" height="32" rx="7" fill="#1c1b44"/>
  <path stroke="#5ef2ff" d="M3 16h26"/>
  <path stroke="#ff5cd0" d="M7 5l5 11h8l5 11"/>
</svg>
