<svg xmlns="http://www.w3.org/2000/svg" viewBox="0 0 32 32">
  <rect width="32" height="32" rx="7" fill="#241a33"/>
  <g fill="none" stroke="#f7c95c" stroke-width="2.6" stroke-linecap="round" stroke-linejoin="round">
    <path d="M6.5 18a10 10 0 1 0 2-8.5L6 12.5M6 7v5.5h5.5M16.5 11v5.5l4 2"/>
  </g>
</svg>
