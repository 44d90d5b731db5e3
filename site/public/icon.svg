<svg xmlns="http://www.w3.org/2000/svg" viewBox="0 0 32 32">
  <path d="M16 0 32 16 16 32 0 16Z" fill="#ff9d2e"/>
  <path d="M13 10v11m-3-3 3 3 3-3M19 22V11m-3 3 3-3 3 3" fill="none" stroke="#111" stroke-width="2"/>
</svg>
