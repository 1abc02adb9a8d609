<svg xmlns="http://www.w3.org/2000/svg" viewBox="0 0 32 32">
  <circle cx="16" cy="16" r="14.5" fill="#142127" stroke="#98a3a8" stroke-width="3"/>
  <path d="M9 15l4-6 7 1 4 6-3 7-9-1z" fill="#ffc21f"/>
</svg>
