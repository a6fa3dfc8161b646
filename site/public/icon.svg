<svg xmlns="http://www.w3.org/2000/svg" viewBox="-16 -16 32 32">
  <circle r="16" fill="#0c1d1f"/>
  <g fill="none" stroke="#e3bd6a" stroke-linecap="round">
    <circle r="13" stroke-width="1.5"/>
    <path d="M-10 0H10M0 -10V10" stroke-width="3" transform="rotate(25)"/>
  </g>
</svg>
