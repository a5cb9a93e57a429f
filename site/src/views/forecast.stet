// The forecast: a column for each day, a row for each size and a dot for each visitor.
import ../art/folk_art { Portrait }
import ../rules/advice { Outlook }
import ../rules/game { Game }
import ../rules/hats { Folk, largest_size }
import ../rules/season { DayNumber, forecast_days, last_day, short_date }
import ../rules/trail { Trail }

const column_width = 42
const row_height = 38
const label_width = 54
const heading_height = 20
const grid_width = column_width * (forecast_days + 1)
const chart_height = heading_height + row_height * largest_size

fn x_of(day: Int) -> Int { day * column_width + column_width / 2 }

fn y_of(size: Int) -> Int {
  heading_height + (largest_size - size) * row_height + row_height / 2
}

pub view Forecast(shop: Game, outlook: Outlook?, trail: Trail?) {
  // The chart stops sliding once the end of the season is in sight.
  first = min(shop.day, last_day - forecast_days)

  <section class="panel forecast" aria-labelledby="forecast-title">
    <header>
      <h2 id="forecast-title">"Forecast"</h2><Legend is_evening={outlook is not none}/>
    </header>
    <svg
      viewBox="0 0 {label_width + grid_width} {chart_height}"
      role="group"
      aria-label="Visitors by day"
    >
      for folk in Folk.all { <RowLabel folk={folk}/> }
      <svg
        x={label_width}
        width={grid_width}
        height={chart_height}
        viewBox="{first * column_width} 0 {grid_width} {chart_height}"
      >
        <rect
          class="today"
          x={shop.day * column_width}
          width={column_width}
          height={chart_height}
          rx="8"
        />
        if trail is some(shown) { <Thread trail={shown} today={shop.day}/> }
        for day in first..=first + forecast_days {
          <Column shop={shop} day={day} hatless={hatless_on(day, shop, outlook)}/>
        }
      </svg>
    </svg>
    <p class="note caption">{trail?.caption else "Point at a hat to see how it will shrink."}</p>
  </section>
}

fn hatless_on(day: DayNumber, shop: Game, outlook: Outlook?) -> List<Folk> {
  if day == shop.day {
    return shop.queue.filter(it => it.rental is none).map(it => it.folk)
  }

  if day > shop.day and outlook is some(known) { return known.unmet[day].visitors }
  shop.season.days[day].visitors
}

view Legend(is_evening: Bool) {
  <ul class="note legend">
    <li>
      <i class="key-hatless"></i>if is_evening { "no hat" } else { "visitor" }
    </li>
    <li>
      <i class="key-met"></i>if is_evening { "hat planned" } else { "served" }
    </li>
    <li><i class="key-party"></i>"pays double"</li>
  </ul>
}

view RowLabel(folk: Folk) {
  <g transform="translate(0 {y_of(folk.size)})" aria-hidden="true">
    <path class="rule" d="M{label_width} 0h{grid_width}"/>
    <Portrait folk={folk} y="-17" width="34" height="33"/>
    <text class="size" x="43" y="5">"{folk.size}"</text>
  </g>
}

view Column(shop: Game, day: DayNumber, hatless: List<Folk>) {
  expected = shop.season.days[day]

  <g
    class="column"
    class.past={day < shop.day}
    transform="translate({x_of(day)} 0)"
    role="img"
    aria-label="{short_date(day)}: {in_words(expected)}"
  >
    <text class="date" y="14">{short_date(day)}</text>
    for folk in Folk.all {
      count = expected.visitors.count(it => it == folk)
      if count == 0 { continue }
      <g class="cell" transform="translate(0 {y_of(folk.size)})">
        if expected.party == folk {
          <rect class="party" x="-15" y="-15" width="30" height="30" rx="9"/>
        }
        <Dots count={count} met={count - hatless.count(it => it == folk)}/>
      </g>
    }
  </g>
}

// The dots are in centered rows of two.
view Dots(count: Int, met: Int) {
  for dot in 0..count {
    is_alone_in_row = dot == count - 1 and dot % 2 == 0
    x = if is_alone_in_row { 0 } else { dot % 2 * 12 - 6 }
    y = dot / 2 * 12 - (count - 1) / 2 * 6
    <circle class={if dot < met { "met" } else { "hatless" }} cx={x} cy={y} r="4.5"/>
  }
}

view Thread(trail: Trail, today: Int) {
  points = trail.bends(today).map(((day, size)) => "{x_of(day)},{y_of(size)}").join(" ")

  <g class="thread wool-{trail.hat.wool.name}" aria-hidden="true">
    <polyline class="yarn" points={points}/>
    <polyline class="twist" points={points}/>
    for stop in trail.stops key stop.day {
      if stop.is_rental() {
        <circle class="loop" cx={x_of(stop.day)} cy={y_of(stop.size)} r="18"/>
      }
    }
  </g>
}

fn in_words(day: season.Day) -> Text {
  Folk.all.reversed()
    .filter(folk => day.visitors.has(folk))
    .map(folk => {
      group = day.visitors.count(it => it == folk).with_noun(folk.name, folk.plural)
      if day.party == folk { "{group} at a party" } else { group }
    })
    .join(", ")
}
