<svg xmlns="http://www.w3.org/2000/svg" viewBox="0 0 32 32">
  <rect width="32" height="32" rx="6" fill="#1d4460"/>
  <path d="M0 9 32 2M16 5.5V12" stroke="#f8f4ea" stroke-width="1.8"/>
  <rect x="6" y="12" width="20" height="15" rx="4" fill="#e5b044"/>
  <path d="M9 15h6v5H9zM17 15h6v5h-6z" fill="#1d4460"/>
</svg>
