<svg xmlns="http://www.w3.org/2000/svg" viewBox="0 0 32 32" fill="none" stroke="#1f54b5">
  <circle cx="16" cy="16" r="13" stroke-width="5" pathLength="20" stroke-dasharray="1"/>
  <circle cx="16" cy="16" r="8" stroke-width="7"/>
</svg>
