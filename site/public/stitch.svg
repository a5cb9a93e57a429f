<svg xmlns="http://www.w3.org/2000/svg" width="22" height="14" fill="none" stroke="#fff" stroke-opacity="0.035" stroke-width="6" stroke-linecap="round">
  <path d="M3 2l4.5 10M19 2l-4.5 10"/>
</svg>
