<svg xmlns="http://www.w3.org/2000/svg" viewBox="0 0 32 32">
  <rect width="32" height="32" rx="7" fill="#291f47"/>
  <path d="M5 18h22l-3 10H8z" fill="#d9a560"/>
  <ellipse cx="16" cy="18" rx="11" ry="3.5" fill="#1c1533" stroke="#d9433f" stroke-width="2"/>
  <circle cx="16" cy="9.5" r="5.5" fill="#ffcf4d"/>
</svg>
