<svg xmlns="http://www.w3.org/2000/svg" viewBox="0 0 32 32">
  <rect width="32" height="32" rx="7" fill="#2f624a"/>
  <path d="M4 4 28 28M28 4 4 28" stroke="#f1dfb4" stroke-width="2" stroke-linecap="round"/>
  <path d="M8 8q8 3 16 0q-3 8 0 16q-8-3-16 0q3-8 0-16" fill="#fff1d6"/>
  <path d="M8 8q8 3 16 0L8 24q8-3 16 0z" fill="#f2674a"/>
</svg>
