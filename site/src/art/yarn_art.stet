// Drawings of yarn. A ball is centered on (0, 0), and is 20 wide.
import ../rules/hats { Wool }
import ../rules/yarn { Basket }

// Where each ball of a heap lies, from the bottom up. The picture has no room for more.
const heap = [(0, 0), (-18, 1), (18, 1), (-9, -14), (9, -14), (0, -29)]

pub view BallPicture(wool: Wool) {
  <svg class="ball-picture wool-{wool.name}" viewBox="-11 -11 22 22" aria-hidden="true">
    <Ball/>
  </svg>
}

// A basket with a heap for each wool.
pub view BasketPicture(basket: Basket, ...svg) {
  <svg viewBox="-100 -48 200 84" aria-hidden="true" ...>
    <path class="handle" d="M-88 2C-80 -60 80 -60 88 2"/>
    for position, wool in Wool.all key position {
      <g class="wool-{wool.name}" transform="translate({(position - 1) * 57} -7)">
        for nth, spot in heap[..min(basket.balls(wool), heap.size)] key nth {
          <g transform="translate({spot.0} {spot.1}) rotate({nth * 70})"><Ball/></g>
        }
      </g>
    }
    <path class="wicker" d="M-91 4L-82 29Q-80 34 -73 34H73Q80 34 82 29L91 4Z"/>
    <path class="weave" d="M-82 13H82M-70 20.5H70M-58 28H58M-76 28h6M70 28h6"/>
    <rect class="wicker" x="-96" y="-1" width="192" height="8" rx="4"/>
  </svg>
}

view Ball() {
  <g class="ball">
    <circle r="10"/>
    <path d="M-7 -5Q1 -3 5 7M-3 -8Q5 -5 8 3M-8 1Q-6 -1 -4 -1M-6 5Q-4 2 -1 1M-2 8Q-1 5 1 4"/>
  </g>
}
