<svg xmlns="http://www.w3.org/2000/svg" viewBox="0 0 32 32">
  <rect width="32" height="32" rx="7" fill="#1f6b5c"/>
  <path d="M4 21v-5l4-7h11l4 6 5 2v4z" fill="#f4bd3d"/>
  <circle cx="10" cy="22" r="3" fill="#fff"/>
  <circle cx="22" cy="22" r="3" fill="#fff"/>
</svg>
