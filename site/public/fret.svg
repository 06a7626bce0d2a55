<svg xmlns="http://www.w3.org/2000/svg" viewBox="0 0 24 20" width="24" height="20">
  <path fill="none" stroke="#e9bd68" stroke-opacity="0.7" stroke-width="1.5" d="M0 19H4V1H20V14H12V10H16V5.5H8V19H24"/>
</svg>
