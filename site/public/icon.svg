<svg xmlns="http://www.w3.org/2000/svg" viewBox="0 0 32 32">
  <rect width="32" height="32" rx="7" fill="#2b3f45"/>
  <rect x="19" y="4" width="9" height="24" rx="3" fill="#3f8cff"/>
  <rect x="3" y="15" width="14" height="9" rx="3" fill="#f0543c"/>
</svg>
