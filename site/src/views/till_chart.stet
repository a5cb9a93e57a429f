// Two tills through a season, as two threads.
import ../rules/season { days_a_week, season_days }

const left = 34
const day_width = 28
const baseline = 210
const plot_height = 200
const coins_a_rule = 100

pub view TillChart(yours: List<Int>, rivals: List<Int>) {
  top = ((yours + rivals).max() else 0) / coins_a_rule * coins_a_rule + coins_a_rule

  <svg
    viewBox="0 0 480 234"
    role="img"
    aria-label="Your till and Aunt Purl's, at the end of each day"
  >
    for coins in 0..=top by coins_a_rule {
      <path class="rule" d="M{left} {y_of(coins, top)}H{x_of(season_days)}"/>
      <text x={left - 6} y={y_of(coins, top) + 4} text-anchor="end">"{coins}"</text>
    }
    for day in days_a_week..=season_days by days_a_week {
      <text x={x_of(day)} y={baseline + 18} text-anchor="middle">"Day {day}"</text>
    }
    <g class="rivals"><Thread label="Aunt Purl" key_y={46} tills={rivals} top={top}/></g>
    <g class="yours"><Thread label="You" key_y={28} tills={yours} top={top}/></g>
  </svg>
}

view Thread(label: Str, key_y: Int, tills: List<Int>, top: Int) {
  points = List.filled_by(tills.size, day => "{x_of(day)},{y_of(tills[day], top)}")

  <polyline class="thread" points={points.join(" ")}/>
  <path class="thread" d="M{left + 10} {key_y}h24"/>
  <text x={left + 42} y={key_y + 4}>{label}</text>
}

fn x_of(day: Int) -> Int { left + day * day_width }

fn y_of(coins: Int, top: Int) -> Int { baseline - coins * plot_height / top }
