<svg xmlns="http://www.w3.org/2000/svg" viewBox="0 0 32 32">
  <path fill="#b98a44" d="M14 1h4v7h6l5 23q-13-7-26 0L8 8h6z"/>
  <circle cx="16" cy="19" r="4.5" fill="#ffe3a1"/>
  <circle cx="25" cy="25" r="4" fill="#5fc4a6"/>
</svg>
