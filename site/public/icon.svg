<svg xmlns="http://www.w3.org/2000/svg" viewBox="0 0 32 32">
  <rect x="6" y="12" width="20" height="19" rx="3" fill="#c24f2b"/>
  <rect x="6" y="19" width="20" height="4" fill="#f6e6c2"/>
  <path d="M7 15a4 4 0 0 1 2-7 5 5 0 0 1 7-3 5 5 0 0 1 7 3 4 4 0 0 1 2 7z" fill="#c8905a"/>
</svg>
