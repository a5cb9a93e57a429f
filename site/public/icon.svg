<svg xmlns="http://www.w3.org/2000/svg" viewBox="-38 -68 76 76" stroke="#3a2a28" stroke-width="3" stroke-linejoin="round">
  <path d="M-30 -8C-31 -58 31 -58 30 -8Z" fill="#c2452d"/>
  <path d="M-33 -12H33V4H-33Z" fill="#fdf0d5"/>
  <circle cy="-54" r="10" fill="#fdf0d5"/>
</svg>
