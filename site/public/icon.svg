<svg xmlns="http://www.w3.org/2000/svg" viewBox="0 0 32 32" fill="none" stroke-width="6" stroke-linecap="round">
  <path d="M4 16c12 0 10 10 24 10" stroke="#d2402a"/>
  <path d="M4 16c12 0 10-10 24-10" stroke="#1f9e89"/>
</svg>
