// The thread that's drawn across the forecast, to show one hat's size on each day.
import ./advice { Outlook }
import ./deck { Slot }
import ./game { Game }
import ./hats { Hat }
import ./route { Stop }
import ./season { DayNumber, day_name, season_days, short_date }

pub type Spotlight = hand(Slot) | card(id: Int) | offer(Int) | order(Hat)

// `washes` has the days at whose end the hat goes in the wash. `ready_on` is only for a hat that
// has yet to be knitted.
pub data Trail {
  hat: Hat,
  ready_on: Int? = none,
  washes: List<Int>,
  stops: List<Stop> = [],
  caption: Text,
}

pub fn trail_for(spotlight: Spotlight, game: Game, outlook: Outlook?) -> Trail? {
  match spotlight {
    :hand(slot) => if_rented_today(try game.deck.hat_in(slot), game)
    :card(id) => {
      card = try game.deck.cards.get(id)
      if card.place is :gone { return none }
      stops = (try outlook).routes[id]
      if card.place is :needles(ready_on) { return once_knitted(card.hat, stops, ready_on) }
      var trail = planned(card.hat, stops)
      if card.place is :wash(back_on) { trail.washes.insert(0, back_on - card.hat.wool.nights) }
      trail
    }
    :offer(offer) => {
      if game.bought.has(offer) { return none }
      advice = try (try outlook).offers.get(offer)
      planned(advice.hat, advice.route)
    }
    :order(hat) => {
      // Once tonight's order is in, there's no other hat to choose.
      if game.tonights_order() is some(id) { return trail_for(:card(id), game, outlook) }
      ready_on = try DayNumber.of(game.ready_day())
      once_knitted(hat, (try outlook).advise_order(hat, game).route, ready_on)
    }
  }
}

fn if_rented_today(hat: Hat, game: Game) -> Trail {
  when = day_name(game.day + hat.wool.nights, game.day)
  fate = if hat.size == 1 {
    "shrinks to a pom-pom"
  } else {
    "is back {when} as a size {hat.size - 1}"
  }

  Trail { hat, washes: [game.day], caption: "Washed tonight, the {hat.description()} {fate}." }
}

fn planned(hat: Hat, stops: [Stop]) -> Trail {
  visitors = stops.count(stop => stop.is_rental()).with_noun("visitor", "visitors")
  caption = "The advice finds {visitors} for the {hat.description()}."
  Trail { hat, washes: stops.map(stop => stop.day), stops, caption }
}

fn once_knitted(hat: Hat, stops: [Stop], ready_on: DayNumber) -> Trail {
  trail = planned(hat, stops)
  Trail { ..trail, ready_on, caption: "{trail.caption} It's ready on {short_date(ready_on)}." }
}

// The day and size at each bend. The thread is level while the hat is dry, and slopes in the wash.
pub fn Trail.bends(self, today: Int) -> List<(Int, Int)> {
  claim result.size > 2 * @washes.size and result[0].1 == @hat.size
  claim if @ready_on is some(day) { result[0].0 == day }
  claim every earlier, day in @washes {
    result[2 * earlier + 1] == (day, @hat.size - earlier)
      and result[2 * earlier + 2] == (day + @hat.wool.nights, @hat.size - earlier - 1)
  }

  var size: Int = @hat.size
  start = @ready_on else min(today, @washes.first() else today)
  var bends: List<(Int, Int)> = [(start, size)]
  for day in @washes {
    bends.push((day, size))
    size -= 1
    bends.push((day + @hat.wool.nights, size))
  }

  if size > 0 and bends[bends.size - 1].0 < season_days { bends.push((season_days, size)) }
  bends
}

test "the thread drops a size in each wash, over as many nights as the wool takes" {
  trail = Trail { hat: Hat { size: 4, wool: :merino }, washes: [3, 6], caption: "" }
  expect trail.bends(1) == [(1, 4), (3, 4), (5, 3), (6, 3), (8, 2), (15, 2)]
}
