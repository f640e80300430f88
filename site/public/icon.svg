<svg xmlns="http://www.w3.org/2000/svg" viewBox="0 0 32 32">
  <rect width="32" height="32" rx="6" fill="#f8f3e4"/>
  <path d="M3 29Q12 12 29 3Q20 20 3 29Z" fill="#2b211c"/>
  <circle cx="9" cy="10" r="3.5" fill="#c43d25"/>
  <circle cx="23" cy="23" r="3.5" fill="#24449b"/>
</svg>
