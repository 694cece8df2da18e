<svg xmlns="http://www.w3.org/2000/svg" viewBox="0 0 32 32">
  <rect width="32" height="32" rx="7" fill="#1c3049"/>
  <path d="M0 23C14 25 23 19 23 13A7 7 0 0 0 9 13C9 19 18 25 32 23" fill="none" stroke="#ecc78a" stroke-width="4"/>
  <circle cx="16" cy="21.5" r="4" fill="#e0492f"/>
</svg>
