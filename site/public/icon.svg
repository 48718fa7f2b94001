<svg xmlns="http://www.w3.org/2000/svg" viewBox="0 0 32 32">
  <path fill="#ecc15c" d="M0 0h32v32H0z"/>
  <path fill="#d9648a" stroke="#27597a" stroke-width="4" d="M-3 23H9c8 0-1-7 0-12C10 3 22 3 23 11c1 5-8 12 0 12h12v12H-3z"/>
</svg>
