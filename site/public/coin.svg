<svg xmlns="http://www.w3.org/2000/svg" viewBox="0 0 32 32">
  <circle cx="16" cy="14" r="12" fill="#f8c63e" stroke="#b07014" stroke-width="2"/>
  <path d="M0 20q4-4 8 0t8 0 8 0 8 0v12H0z" fill="#1b7396"/>
</svg>
