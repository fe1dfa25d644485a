<svg xmlns="http://www.w3.org/2000/svg" viewBox="0 0 32 32">
  <rect width="32" height="32" rx="7" fill="#0b1020"/>
  <circle cx="8" cy="8" r="2.5" fill="#f2b866"/>
  <path d="M16 9l11 1.5M14 14l11 11M9 16l1.5 11" stroke="#5ccfff" stroke-width="2.5" stroke-linecap="round"/>
</svg>
