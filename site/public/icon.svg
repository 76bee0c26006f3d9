<svg xmlns="http://www.w3.org/2000/svg" viewBox="0 0 32 32">
  <rect width="32" height="32" rx="7" fill="#4a1a45"/>
  <path d="M3 17a5 6 0 1 0 10 0a5 6 0 1 0-10 0M19 17a5 6 0 1 0 10 0a5 6 0 1 0-10 0" fill="#f0a3b8"/>
  <circle cx="16" cy="17" r="7" fill="#b9b3d1"/>
  <path d="M16 20v5q0 3 3 3" fill="none" stroke="#b9b3d1" stroke-width="4" stroke-linecap="round"/>
  <path d="M12 3h8l5 11H7z" fill="#f4b83c"/>
</svg>
