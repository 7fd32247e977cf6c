<svg xmlns="http://www.w3.org/2000/svg" viewBox="0 0 64 64">
  <rect width="64" height="64" rx="14" fill="#0d3f68"/>
  <circle cx="18" cy="17" r="7" fill="#fff"/>
  <circle cx="45" cy="15" r="6" fill="#fff"/>
  <circle cx="33" cy="42" r="14" fill="#ffe08a"/>
</svg>
