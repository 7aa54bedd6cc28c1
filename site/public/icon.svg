<svg xmlns="http://www.w3.org/2000/svg" viewBox="0 0 32 32">
  <rect width="32" height="32" rx="7" fill="#e2be8c"/>
  <path d="M15 6 6 21q-2 5 4 5M27 6l-9 15q-2 5 4 5" fill="none" stroke="#7a4526" stroke-width="3" stroke-linecap="round"/>
</svg>
