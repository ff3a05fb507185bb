<svg xmlns="http://www.w3.org/2000/svg" viewBox="0 0 32 32">
  <rect width="32" height="32" rx="7" fill="#141838"/>
  <path d="M6 14h5v9H6zM13.5 8h5v11h-5zM21 11h5v4h-5z" fill="#f2b544"/>
  <path d="M6 24h5v2H6zM13.5 20h5v6h-5zM21 16h5v10h-5z" fill="#7480ea"/>
</svg>
