// What the advice's claims mean by a sound plan. These are written apart from the code that makes
// the plan, so that one slip can't change both.
import ./deck { Card }
import ./game { soap_price }
import ./hats { Folk, Wool }
import ./route { Stop, fair_gain, most_to_gain, total_gain }
import ./season { Day, season_days }

// Nobody is made up: each visitor and party in `part` is really there on that day.
pub spec fn is_part_of(part: [Day], whole: [Day]) -> Bool {
  part.size <= whole.size and every day in 0..part.size {
    part[day].party == whole[day].party and every folk: Folk {
      if part[day].visitors.has(folk) { whole[day].visitors.has(folk) }
    }
  }
}

// The size that a card will have when it's next clean and dry. One that's gone fits nobody.
spec fn size_when_dry(card: Card) -> Int {
  if card.place is :gone { return 0 }
  card.hat.size - (if card.place is :wash(_) { 1 } else { 0 })
}

spec fn day_when_dry(card: Card, today: Int) -> Int {
  match card.place {
    :needles(ready_on) => ready_on
    :wash(back_on) => back_on
    else => today
  }
}

// The card can make each stop: it's knitted and dry by then, and has lost a size in every wash,
// counting one that it's in now. It's either washed clean, or rented to someone who takes that size
// on that day.
pub spec fn can_make(card: Card, route: [Stop], today: Int, days: [Day]) -> Bool {
  every washes, stop in route {
    wool = card.hat.wool
    dry_on = if washes == 0 {
      day_when_dry(card, today)
    } else {
      route[washes - 1].day + wool.nights
    }

    stop.size == size_when_dry(card) - washes
      and stop.size >= 1
      and max(dry_on, 0) <= stop.day < days.size
      and (stop.gain == -soap_price or stop.gain == fair_gain(days[stop.day], stop.size, wool))
  }
}

// The number of this folk that a route serves on this day.
pub spec fn served_by(route: [Stop], day: Int, folk: Folk) -> Int {
  route.count(stop => stop.day == day and stop.size == folk.size and stop.gain > 0)
}

pub spec fn coming(days: [Day], day: Int, folk: Folk) -> Int {
  days[day].visitors.count(visitor => visitor == folk)
}

// `after` is `before` without the visitors that these stops serve.
pub spec fn is_left_by(stops: [Stop], before: [Day], after: [Day]) -> Bool {
  after.size == before.size and every day in 0..before.size {
    every folk: Folk {
      coming(after, day, folk) == coming(before, day, folk) - served_by(stops, day, folk)
    }
  }
}

// Each visitor in the forecast is either served by just one of the routes, or is left in `unmet`.
pub spec fn is_shared_out(forecast: [Day], routes: [List<Stop>], unmet: [Day]) -> Bool {
  unmet.size == forecast.size and every day in 0..forecast.size {
    every folk: Folk {
      served = routes.sum(route => served_by(route, day, folk))
      coming(forecast, day, folk) == served + coming(unmet, day, folk)
    }
  }
}

// A shop that starts with these coins can pay for all the soap on these stops. Each night's has to
// come out of the fees that have been taken by then.
pub spec fn never_runs_dry(coins: Int, routes: [List<Stop>], extra: [Stop]) -> Bool {
  every night in 0..season_days { coins + gain_until(night, routes, extra) >= 0 }
}

pub spec fn gain_until(night: Int, routes: [List<Stop>], extra: [Stop]) -> Int {
  opaque

  routes.sum(route => route_gain_until(night, route)) + route_gain_until(night, extra)
}

spec fn route_gain_until(night: Int, route: [Stop]) -> Int {
  route.sum(stop => if stop.day <= night { stop.gain } else { 0 })
}

// The card couldn't gain more from any choice among its own visitors and those who are left over.
pub spec fn cannot_do_better(card: Card, route: [Stop], today: Int, unmet: [Day]) -> Bool {
  every choice: List<Day> {
    if is_open_to(route, choice, unmet) { most_for(card, today, choice) <= total_gain(route) }
  }
}

pub spec fn most_for(card: Card, today: Int, days: [Day]) -> Int {
  most_to_gain(size_when_dry(card), card.hat.wool, day_when_dry(card, today), days)
}

// Nobody in `choice` would have to be taken from another hat.
spec fn is_open_to(route: [Stop], choice: [Day], unmet: [Day]) -> Bool {
  choice.size == unmet.size and every day in 0..choice.size {
    choice[day].party == unmet[day].party and every folk: Folk {
      if choice[day].visitors.has(folk) {
        unmet[day].visitors.has(folk) or served_by(route, day, folk) > 0
      }
    }
  }
}

// A route that was the best for `before` can't be bettered once its visitors are crossed off.
pub proof fn is_best_once_chosen(
  card: Card,
  route: [Stop],
  today: Int,
  before: [Day],
  after: [Day],
) {
  require total_gain(route) == most_for(card, today, before)
  require is_part_of(after, before) and is_left_by(route, before, after)
  claim cannot_do_better(card, route, today, after)

  prove every choice: List<Day> {
    if is_open_to(route, choice, after) { most_for(card, today, choice) <= total_gain(route) }
  } by {
    prove is_part_of(choice, before)
    fewer_visitors_pay_no_more(
      size_when_dry(card),
      card.hat.wool,
      day_when_dry(card, today),
      choice,
      before,
    )
  }
}

proof fn fewer_visitors_pay_no_more(size: Int, wool: Wool, from: Int, part: [Day], whole: [Day]) {
  require part.size == whole.size and is_part_of(part, whole)
  claim most_to_gain(size, wool, from, part) <= most_to_gain(size, wool, from, whole)
  decreases part.size - from

  if size > 0 and 0 <= from < part.size {
    fewer_visitors_pay_no_more(size, wool, from + 1, part, whole)
    fewer_visitors_pay_no_more(size - 1, wool, from + wool.nights, part, whole)
  }
}

pub proof fn stays_best(card: Card, route: [Stop], today: Int, before: [Day], after: [Day]) {
  require after.size == before.size and is_part_of(after, before)
  claim if cannot_do_better(card, route, today, before) {
    cannot_do_better(card, route, today, after)
  }
}
