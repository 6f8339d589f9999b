<svg xmlns="http://www.w3.org/2000/svg" viewBox="0 0 32 32">
  <rect width="32" height="32" rx="7" fill="#2f7d4f"/>
  <path d="M6 21h5.5v4H6zM13.25 16h5.5v9h-5.5zM20.5 7H26v18h-5.5z" fill="#fff"/>
</svg>
