// Drawings of hats. Each has the middle of its brim at (0, 0), and fits a head that's 60 wide.
import ../rules/hats { Hat }

// How large a size is drawn, where a giant's is 1.
pub fn scale_of(size: Int) -> F64 { 0.23 + 0.11 * F64(size) }

// The stitches that every hat refers to. The page draws this once.
pub view Stitches() {
  <svg class="stitches" aria-hidden="true">
    <defs>
      <pattern id="knit" width="8" height="6" patternUnits="userSpaceOnUse">
        <path
          d="M0.5 0.5L4 5L7.5 0.5"
          fill="none"
          stroke="#fff"
          stroke-opacity="0.3"
          stroke-width="1.3"
        />
      </pattern>
      <pattern id="rib" width="5" height="5" patternUnits="userSpaceOnUse">
        <path d="M2.5 0V5" stroke="#3a2a28" stroke-opacity="0.22" stroke-width="1.5"/>
      </pattern>
    </defs>
  </svg>
}

// A hat by itself, drawn to its size.
pub view HatPicture(hat: Hat, ...svg) {
  <svg viewBox="-50 -76 100 84" aria-hidden="true" ...>
    <g transform="translate(0 -18) scale({scale_of(hat.size)}) translate(0 18)">
      <HatShape hat={hat}/>
    </g>
  </svg>
}

pub view HatShape(hat: Hat) {
  <g class="hat wool-{hat.wool.name}">
    match hat.style {
      _ if hat.size == 0 => <PomPom/>
      :bobble => <Bobble/>
      :beret => <Beret/>
      :topper => <Topper/>
      :wizard => <Wizard/>
      :deerstalker => <Deerstalker/>
    }
  </g>
}

view Knitted(outline: Literal) {
  <path class="wool" d={outline}/>
  <path fill="url(#knit)" d={outline}/>
}

view Ribbed(outline: Literal) {
  <path class="trim" d={outline}/>
  <path fill="url(#rib)" d={outline}/>
}

view PomPom() { <circle class="pom-pom" cy="-18" r="40"/> }

view Bobble() {
  <Knitted outline="M-30 -8C-31 -58 31 -58 30 -8Z"/>
  <path class="zigzag" d="M-24 -22l6 -7l6 7l6 -7l6 7l6 -7l6 7l6 -7l6 7"/>
  <Ribbed outline="M-33 -10Q0 -17 33 -10Q36 -3 33 4Q0 -3 -33 4Q-36 -3 -33 -10Z"/>
  <path
    class="trim"
    d="M-4 -45a5 5 0 0 1 -5 -8a5 5 0 0 1 4 -8a6 6 0 0 1 10 0a5 5 0 0 1 4 8a5 5 0 0 1 -5 8a5 5 0 0 1 -8 0Z"
  />
}

view Beret() {
  <path class="trim" d="M2 -36l2 -12q4 -2 6 1l-2 12Z"/>
  <Knitted outline="M-27 -4C-52 -12 -34 -40 4 -38C44 -36 58 -4 27 -3Z"/>
  <Ribbed outline="M-29 -6Q0 -12 29 -6L28 3Q0 -3 -28 3Z"/>
}

view Topper() {
  <Knitted outline="M-23 -4L-28 -56Q0 -65 28 -56L23 -4Z"/>
  <Ribbed outline="M-24.5 -21Q0 -16 24.5 -21L23 -4H-23Z"/>
  <Knitted outline="M-42 -11Q0 -1 42 -11Q44 3 0 3Q-44 3 -42 -11Z"/>
}

view Wizard() {
  <Knitted outline="M-26 -6Q-14 -44 0 -68Q18 -76 30 -54Q18 -60 12 -56Q16 -30 26 -6Z"/>
  <Knitted outline="M-46 2Q-30 -13 0 -12Q30 -13 46 2Q24 6 0 1Q-24 6 -46 2Z"/>
  <path class="trim" d="M0 -41l3 7l7 1l-5 5l1 7l-6 -3l-6 3l1 -7l-5 -5l7 -1Z"/>
}

view Deerstalker() {
  <Knitted outline="M-46 4Q-38 -12 -26 -12H26Q38 -12 46 4Q0 -5 -46 4Z"/>
  <Knitted outline="M-30 -3C-31 -54 31 -54 30 -3Q0 2 -30 -3Z"/>
  <Ribbed outline="M-15 -1C-16 -36 16 -36 15 -1Z"/>
  <path class="trim" d="M0 -27V-42C-18 -62 -22 -36 0 -42C22 -36 18 -62 0 -42"/>
}
