// Drawings of the customers. Each has a head of radius 30 at (0, 0), and stands on y = 100.
import ../rules/hats { Folk, Hat }
import ./hat_art { HatShape, scale_of }

// A customer, who smiles in a hat that fits and frowns in one that doesn't.
pub view Figure(folk: Folk, hat: Hat? = none, ...svg) {
  <svg viewBox="-55 -88 110 192" aria-hidden="true" ...>
    <ellipse cy="100" rx="44" ry="5" fill="#3a2a28" opacity="0.25"/>
    <g class="figure">
      <Body folk={folk}/>
      <Face mouth={mouth(folk, hat)}/>
    </g>
    if hat is some(worn) {
      <g transform={perch(worn, folk)}><g class="donned"><HatShape hat={worn}/></g></g>
    }
  </svg>
}

pub view Portrait(folk: Folk, ...svg) {
  <svg viewBox="-48 -50 96 92" aria-hidden="true" ...>
    <g class="figure"><Body folk={folk}/><Face mouth={mouth(folk, none)}/></g>
  </svg>
}

// A hat that's too small sits on top of the head, and one that's too large slips over the eyes.
fn perch(hat: Hat, folk: Folk) -> Text {
  ratio = scale_of(hat.size) / scale_of(folk.size)
  if hat.size < folk.size { return "translate(4 -29) rotate(8) scale({ratio * 0.6})" }
  if hat.size > folk.size { return "translate(0 10) rotate(-8) scale({ratio * 1.2})" }
  "translate(0 -14)"
}

fn mouth(folk: Folk, hat: Hat?) -> Literal {
  worn = hat else return "M-5 18Q0 21 5 18"
  if worn.size == folk.size { "M-10 16Q0 28 10 16" } else { "M-7 23Q0 16 7 23" }
}

view Face(mouth: Literal) {
  for x in [-12, 12] {
    <circle cx={x} r="3.2" fill="#3a2a28" stroke="none"/>
    <circle cx={x * 5 / 3} cy="9" r="4.5" fill="#e8695a" opacity="0.45" stroke="none"/>
  }
  <path d={mouth} fill="none"/>
}

view Body(folk: Folk) {
  match folk {
    :mouse => <Mouse/>
    :doll => <Doll/>
    :gnome => <Gnome/>
    :fox => <Fox/>
    :human => <Human/>
    :troll => <Troll/>
    :giant => <Giant/>
  }
}

view Coat(cloth: Literal, skin: Literal) {
  <path d="M-20 80V92Q-30 93 -29 100H-5V80ZM20 80V92Q30 93 29 100H5V80Z" fill="#5d4034"/>
  for x in [-39, 39] { <circle cx={x} cy="70" r="7" fill={skin}/> }
  <path d="M-20 26Q-42 34 -46 66L-30 68H30L46 66Q42 34 20 26Z" fill={cloth}/>
  <path d="M-28 46L-32 85Q0 91 32 85L28 46" fill={cloth}/>
  for y in [54, 65, 76] { <circle cy={y} r="2.5" fill="#f2b935" stroke-width="1"/> }
}

view Mouse() {
  <path d="M28 82Q62 92 52 54" fill="none"/>
  <Coat cloth="#e3a72f" skin="#f3b8b4"/>
  for x in [-28, 28] {
    <circle cx={x} cy="-22" r="18" fill="#b9b2ae"/>
    <circle cx={x} cy="-22" r="11" fill="#f3b8b4" stroke="none"/>
  }
  <circle r="30" fill="#cbc5c0"/>
  <circle cy="10" r="4" fill="#e98a8a"/>
  <path d="M16 11l27 -5M16 15l26 5M-16 11l-27 -5M-16 15l-26 5" stroke-width="1.5"/>
}

view Doll() {
  <Coat cloth="#e8879c" skin="#fde6d4"/>
  <path d="M-22 56L-42 86q10 10 21 2q10 10 21 1q11 9 21 -1q11 8 21 -2L22 56Z" fill="#fff7ee"/>
  <path d="M-26 -8Q-54 -4 -45 32Q-28 24 -26 -8ZM26 -8Q54 -4 45 32Q28 24 26 -8Z" fill="#f2c14e"/>
  <circle r="30" fill="#fde6d4"/>
  <path d="M-31 2C-34 -43 34 -43 31 2Q10 -4 0 -18Q-10 -4 -31 2Z" fill="#f2c14e"/>
  <path d="M-3 11h6l-3 -5Z" fill="#c2452d" stroke="none"/>
}

view Gnome() {
  <Coat cloth="#3f6fb5" skin="#f3c19d"/>
  <path d="M-27 -6L-44 -14Q-42 8 -27 10ZM27 -6L44 -14Q42 8 27 10Z" fill="#f3c19d"/>
  <circle r="30" fill="#f3c19d"/>
  <path d="M-30 4Q-16 18 0 9Q16 18 30 4Q32 46 0 70Q-32 46 -30 4Z" fill="#fff"/>
  <ellipse cy="8" rx="8" ry="6.5" fill="#eb9c82"/>
}

view Fox() {
  <path d="M24 90Q70 92 55 36Q40 50 24 70Z" fill="#e47b2c"/>
  <path d="M55 36L45 46L51 52L58 52Z" fill="#fff"/>
  <Coat cloth="#4d8560" skin="#5d4034"/>
  <path d="M-29 -8L-38 -46L-8 -28ZM29 -8L38 -46L8 -28Z" fill="#b85a1c"/>
  <path d="M-30 -4C-28 -39 28 -39 30 -4L41 11L0 28L-41 11Z" fill="#e47b2c"/>
  <path d="M-41 11Q-16 0 0 12Q16 0 41 11Q22 30 0 31Q-22 30 -41 11Z" fill="#fff7ee"/>
  <ellipse cy="11" rx="4" ry="3" fill="#3a2a28"/>
}

view Human() {
  <path d="M-34 22C-54 -54 54 -54 34 22Z" fill="#45302b"/>
  <Coat cloth="#d99a3c" skin="#c58a5e"/>
  <path d="M10 34l3 30h13l-4 -32ZM-25 22H25V34Q0 44 -25 34Z" fill="#3d8f8a"/>
  <circle r="30" fill="#c58a5e"/>
  <path d="M-30 -2C-32 -41 32 -41 30 -4Q14 -8 8 -19Q-6 -6 -30 -2Z" fill="#45302b"/>
  <path d="M0 5q5 6 -1 7" fill="none"/>
}

view Troll() {
  <Coat cloth="#7d6a8a" skin="#93b072"/>
  <path d="M10 62l14 -2l2 14l-14 2Z" fill="#c9a66b" stroke-dasharray="2 4"/>
  <path d="M-27 -8Q-52 -16 -46 2Q-40 14 -27 10ZM27 -8Q52 -16 46 2Q40 14 27 10Z" fill="#93b072"/>
  <path d="M-14 -25l-5 -14l12 6l6 -13l7 13l13 -6l-5 14Z" fill="#4f6b3c"/>
  <path d="M-29 -4C-28 -39 28 -39 29 -4C48 46 -48 46 -29 -4Z" fill="#93b072"/>
  <path d="M-18 25l1 -13l7 13ZM18 25l-1 -13l-7 13Z" fill="#fff" stroke-width="1.5"/>
  <ellipse cy="7" rx="7" ry="7" fill="#7f9d5f"/>
}

view Giant() {
  <g transform="scale(1.15 1)"><Coat cloth="#6b8aa3" skin="#f0bd98"/></g>
  <path d="M-35 68H35V78H-35Z" fill="#5d4034"/>
  <rect x="-8" y="66" width="16" height="14" rx="2" fill="#f2b935"/>
  for x in [-31, 31] { <circle cx={x} r="6" fill="#f0bd98"/> }
  <circle r="30" fill="#f0bd98"/>
  <path
    d="M-30 4Q-18 18 0 10Q18 18 30 4Q40 28 24 38Q18 52 0 50Q-18 52 -24 38Q-40 28 -30 4Z"
    fill="#c9692e"
  />
  <path d="M-19 -7l12 -2M19 -7l-12 -2" stroke="#a04d1c" stroke-width="4"/>
  <ellipse cy="7" rx="6" ry="6" fill="#e8a281"/>
}
