// The inside of the shop, which stands behind the customers.
import ../rules/hats { Wool }

pub view Room(is_party: Bool, ...svg) {
  <svg viewBox="0 0 800 270" preserveAspectRatio="xMidYMax slice" aria-hidden="true" ...>
    <rect width="800" height="270" fill="#f6e3bd"/>
    <path d="M0 100H800" stroke="#f0d8aa" stroke-width="200" stroke-dasharray="20"/>
    <rect y="196" width="800" height="74" fill="#c3d0b0"/>
    <path d="M0 233H800" stroke="#afbf9b" stroke-width="74" stroke-dasharray="2 30"/>
    <path d="M0 196H800" stroke="#9aac86" stroke-width="7"/>
    <g transform="translate(610 50)"><ShopWindow/></g>
    <g transform="translate(30 96)"><Shelf/></g>
    <g transform="translate(346 96)"><Shelf/></g>
    if is_party { <Bunting/> }
  </svg>
}

view ShopWindow() {
  <rect width="150" height="110" fill="#c6e4ec"/>
  <circle cx="112" cy="28" r="14" fill="#fbe08a"/>
  <path d="M0 84Q40 50 84 84Q120 66 150 78V110H0Z" fill="#a5c68f"/>
  <path
    d="M0 0H150V110H0ZM75 0V110M0 55H150M-10 113H160"
    fill="none"
    stroke="#c49a6c"
    stroke-width="6"
  />
}

view Shelf() {
  for i, wool in Wool.all key i {
    <g
      class="wool-{wool.name}"
      transform="translate({20 + 34 * i} -17) rotate({50 * i})"
      opacity="0.6"
    >
      <circle r="14" fill="var(--wool)"/>
      <path d="M-12 -6Q0 -9 9 10M-6 -12Q6 -10 13 3M-13 1Q-4 0 2 13" fill="none" stroke="#fff"/>
    </g>
  }
  <path d="M0 0H108M16 0V12M92 0V12" stroke="#c49a6c" stroke-width="6" stroke-linecap="round"/>
}

view Bunting() {
  for flag in 0..20 {
    <path
      class="wool-{Wool.all[flag % 3].name}"
      d="M{flag * 40 + 2} 0h36l-18 34Z"
      fill="var(--wool)"
      opacity="0.85"
    />
  }
}
