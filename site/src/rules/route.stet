// The most that one hat can earn from the days ahead, shrinking as it goes.
import ./game { soap_price }
import ./hats { Folk, HatSize, Wool }
import ./season { Day }

// A day at whose end the hat goes in the wash, and the size that it has until then. `gain` is its
// fee if it's rented that day, and otherwise the price of the soap, as a loss.
pub data Stop { day: Int, size: Int, gain: Int }

pub fn Stop.is_rental(self) -> Bool { @gain > 0 }

pub fn Stop.errand(self) -> Text {
  if @is_rental() and Folk.of_size(@size) is some(folk) { folk.name } else { "wash" }
}

pub fn worth(route: [Stop]) -> Int { route.sum(stop => stop.gain) }

// What a route has gained by the end of this day.
pub fn worth_by(route: [Stop], day: Int) -> Int {
  route.sum(stop => if stop.day <= day { stop.gain } else { 0 })
}

// The day that a hat should be kept for, if renting it today would shrink it too soon.
pub fn saved_for(route: [Stop], today: Int) -> Int? {
  // A customer is only turned away for a later one who takes the size that the hat has now.
  claim if result is some(day) {
    day > today and any stop in route {
      stop.day == day and stop.gain > 0 and stop.size == route[0].size
    }
  }

  claim if route is [next, ..] and next.day > today and next.gain > 0 { result is not none }

  next = try route.first()
  if next.day > today and next.is_rental() { next.day } else { none }
}

// The best route for a hat that has this size, and is clean and dry, on day `from`. It tries every
// route, which is at most 256 of them for a forecast of a week.
pub fn best_route(size: HatSize, wool: Wool, from: Size, days: [Day]) -> List<Stop> {
  claim can_follow(result, size, wool, from, days)
  claim total_gain(result) == most_to_gain(size, wool, from, days)

  if size == 0 or from >= days.size { return [] }

  waiting = best_route(size, wool, from + 1, days)
  stop = Stop { day: from, size, gain: gain_on(days[from], size, wool) }
  washing = [stop] + best_route(size - 1, wool, from + wool.nights, days)

  // In a tie, take a fee as soon as possible, and put off buying soap.
  is_tied = worth(washing) == worth(waiting)
  if worth(washing) > worth(waiting) or (is_tied and stop.is_rental()) { washing } else { waiting }
}

fn gain_on(day: Day, size: HatSize, wool: Wool) -> Int {
  if not day.visitors.any(folk => folk.size == size) { return -soap_price }
  if day.party?.size == size { 2 * wool.fee } else { wool.fee }
}

// At each stop, the hat has lost a size for every earlier wash, and has had time to dry. It earns a
// fee only if one of that day's visitors takes the size that it has shrunk to.
pub spec fn can_follow(route: [Stop], size: Int, wool: Wool, from: Int, days: [Day]) -> Bool {
  every washes in 0..route.size {
    stop = route[washes]
    dry_on = if washes == 0 { from } else { route[washes - 1].day + wool.nights }

    stop.size == size - washes
      and stop.size >= 1
      and max(dry_on, 0) <= stop.day < days.size
      and stop.gain == fair_gain(days[stop.day], stop.size, wool)
  }
}

pub spec fn fair_gain(day: Day, size: Int, wool: Wool) -> Int {
  is_wanted = any folk in day.visitors { folk.size == size }
  is_for_party = day.party is some(host) and host.size == size

  if is_wanted {
    wool.fee + (if is_for_party { wool.fee } else { 0 })
  } else {
    -soap_price
  }
}

pub spec fn total_gain(route: [Stop]) -> Int { route.sum(stop => stop.gain) }

pub spec fn most_to_gain(size: Int, wool: Wool, from: Int, days: [Day]) -> Int {
  decreases days.size - from

  if size <= 0 or from < 0 or from >= days.size { return 0 }
  max(
    most_to_gain(size, wool, from + 1, days),
    fair_gain(days[from], size, wool) + most_to_gain(size - 1, wool, from + wool.nights, days),
  )
}

// No route that the hat could follow gains more than the one that `best_route` finds.
pub proof fn no_route_is_better(route: [Stop], size: Int, wool: Wool, from: Int, days: [Day]) {
  require from >= 0 and can_follow(route, size, wool, from, days)
  claim total_gain(route) <= most_to_gain(size, wool, from, days)
  decreases days.size - from

  if size > 0 and from < days.size {
    if route.size > 0 and route[0].day == from {
      no_route_is_better(route[1..], size - 1, wool, from + wool.nights, days)
    } else {
      no_route_is_better(route, size, wool, from + 1, days)
    }
  }
}
