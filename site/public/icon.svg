<svg xmlns="http://www.w3.org/2000/svg" viewBox="0 0 32 32">
  <rect width="32" height="32" rx="6" fill="#2f6f6a"/>
  <path d="M8 7l8 8 8-8M8 17l8 8 8-8" fill="none" stroke="#fffefb" stroke-width="4" stroke-linecap="round" stroke-linejoin="round"/>
</svg>
