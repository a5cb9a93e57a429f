// What the advice's claims mean by a sound plan. These are written apart from the code that makes
// the plan, so that one slip can't change both.
import ./deck { Card }
import ./game { soap_price }
import ./hats { Folk }
import ./route { Stop, fair_gain }
import ./season { Day }

// Nobody is made up: each visitor and party in `part` is really there on that day.
pub spec fn is_part_of(part: [Day], whole: [Day]) -> Bool {
  part.size <= whole.size and every day in 0..part.size {
    part[day].party == whole[day].party and every folk: Folk {
      if part[day].visitors.has(folk) { whole[day].visitors.has(folk) }
    }
  }
}

// The size that a card will have when it's next clean and dry. One that's gone fits nobody.
spec fn size_when_dry(card: Card) -> Int {
  if card.place is :gone { return 0 }
  card.hat.size - (if card.place is :wash(_) { 1 } else { 0 })
}

spec fn day_when_dry(card: Card, today: Int) -> Int {
  if card.place is :wash(back_on) { back_on } else { today }
}

// The card can make each stop: it's dry by then, and has lost a size in every wash, counting one
// that it's in now. It's either washed clean, or rented to someone who takes that size on that day.
pub spec fn can_make(card: Card, route: [Stop], today: Int, days: [Day]) -> Bool {
  every washes, stop in route {
    wool = card.hat.wool
    dry_on = if washes == 0 {
      day_when_dry(card, today)
    } else {
      route[washes - 1].day + wool.nights
    }

    stop.size == size_when_dry(card) - washes
      and stop.size >= 1
      and max(dry_on, 0) <= stop.day < days.size
      and (stop.gain == -soap_price or stop.gain == fair_gain(days[stop.day], stop.size, wool))
  }
}

// The number of this folk that a route serves on this day.
pub spec fn served_by(route: [Stop], day: Int, folk: Folk) -> Int {
  route.count(stop => stop.day == day and stop.size == folk.size and stop.gain > 0)
}

pub spec fn coming(days: [Day], day: Int, folk: Folk) -> Int {
  days[day].visitors.count(visitor => visitor == folk)
}

// Each visitor in the forecast is either served by just one of the routes, or is left in `unmet`.
pub spec fn is_shared_out(forecast: [Day], routes: [List<Stop>], unmet: [Day]) -> Bool {
  unmet.size == forecast.size and every day in 0..forecast.size {
    every folk: Folk {
      served = routes.sum(route => served_by(route, day, folk))
      coming(forecast, day, folk) == served + coming(unmet, day, folk)
    }
  }
}
