<svg xmlns="http://www.w3.org/2000/svg" viewBox="0 0 32 32">
  <circle cx="16" cy="16" r="16" fill="#1b2340"/>
  <path d="M9 19Q16 10 23 15" fill="none" stroke="#8cf0cf" stroke-width="3"/>
  <circle cx="9" cy="19" r="5" fill="#e5384f"/>
  <rect x="18" y="10" width="9" height="9" rx="2" fill="#2277e8"/>
</svg>
