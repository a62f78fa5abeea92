<svg xmlns="http://www.w3.org/2000/svg" viewBox="0 0 32 32">
  <rect width="32" height="32" rx="7" fill="#a8432a"/>
  <path d="M13 8H9v16h4M19 8h4v16h-4" fill="none" stroke="#fff" stroke-width="2.5"/>
</svg>
