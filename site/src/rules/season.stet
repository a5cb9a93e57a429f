// Who visits and what's for sale on each day. A season's number decides all of it.
import random { Rng }
import ./hats { Folk, Hat, Style, Wool }

pub const days_a_week = 5
pub const season_days = 15
pub const last_day = season_days - 1
pub const most_seasons = 9999

// The forecast reaches this many days past today.
pub const forecast_days = 7

const weekdays: List<Text> = ["Monday", "Tuesday", "Wednesday", "Thursday", "Friday"]
const party_days = [4, 7, 9, 12, 14]
const offers_a_night = 4

pub type SeasonNumber = Int where 1 <= it <= most_seasons, "Choose a number from 1 to 9999."
pub type DayNumber = Int where 0 <= it <= last_day

// The guests at a party are all of one folk, and pay double.
pub data Day { visitors: List<Folk>, party: Folk? = none, offers: List<Hat> = [] }

pub data Season { number: SeasonNumber, stock: List<Hat>, days: List<Day> }
  where days.size == season_days

const first_stock: List<Hat> = [
  Hat { size: 7, wool: :lambswool },
  Hat { size: 6, wool: :lambswool },
  Hat { size: 5, wool: :merino },
  Hat { size: 5, wool: :lambswool, style: :topper },
  Hat { size: 4, wool: :lambswool },
  Hat { size: 3, wool: :lambswool, style: :beret },
  Hat { size: 2, wool: :merino },
  Hat { size: 1, wool: :cashmere },
]

pub fn Season.new(number: SeasonNumber) -> Season {
  var rng = random.new(number)
  hosts = rng.sample(Folk.all, party_days.size)
  var days = List<Day>()
  for day in 0..season_days {
    days.push(random_day(day, party_days.find(day).map(nth => hosts[nth]), edit rng))
  }

  Season { number, stock: first_stock, days }
}

// Trade picks up by one visitor a day each week.
fn random_day(day: DayNumber, party: Folk?, edit rng: Rng) -> Day {
  var visitors = List<Folk>()
  if party is some(host) { visitors.grow_by(min(week_of(day) + 2, 4), host) }
  crowd = week_of(day) + (if party is none { 3 } else { 4 })
  while visitors.size < crowd {
    folk = Folk.all[rng.below(Folk.all.size)]
    if visitors.count(other => other == folk) < 2 { visitors.push(folk) }
  }

  visitors.sort_by(folk => -folk.size)
  Day { visitors, party, offers: random_offers(edit rng) }
}

// The stall never has two hats of one size in a night, or a mouse's hat, which has to be ordered.
fn random_offers(edit rng: Rng) -> List<Hat> {
  var offers = List<Hat>()
  for size in rng.sample([2, 3, 4, 5, 6, 7], offers_a_night).sorted().reversed() {
    wool = Wool.all[rng.below(Wool.all.size)]
    offers.push(Hat { size, wool, style: Style.all[rng.below(Style.all.size)] })
  }

  offers
}

pub fn week_of(day: DayNumber) -> Int { day / days_a_week + 1 }

pub fn weekday(day: DayNumber) -> Str { weekdays[day % days_a_week] }

// The forecast is longer than the shop's week, so a weekday alone could mean two of its days.
pub fn short_date(day: DayNumber) -> Text { "{weekday(day).first_bytes(3)} {day + 1}" }

pub fn day_name(day: Int, today: DayNumber) -> Text {
  date = DayNumber.of(day) else return "after the season"
  if date == today + 1 { "tomorrow" } else { "on {short_date(date)}" }
}
