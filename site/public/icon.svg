<svg xmlns="http://www.w3.org/2000/svg" viewBox="0 0 32 32">
  <rect x="1" y="5" width="30" height="22" rx="2" fill="#fbf5e4" stroke="#27303f" stroke-width="2"/>
  <rect x="20" y="8" width="8" height="10" fill="#b8372b"/>
  <circle cx="16" cy="17" r="6" fill="none" stroke="#2b5590" stroke-width="2"/>
</svg>
