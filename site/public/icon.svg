<svg xmlns="http://www.w3.org/2000/svg" viewBox="0 0 32 32">
  <rect width="32" height="32" rx="7" fill="#17233f"/>
  <path d="M7 16h17m-7-7 7 7-7 7" fill="none" stroke="#f5c26b" stroke-width="3" stroke-linecap="round" stroke-linejoin="round"/>
</svg>
