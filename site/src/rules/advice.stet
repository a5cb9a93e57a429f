// The evening's advice. The shop's own hats are matched with the forecast first, and each offer or
// order is then judged by the visitors who are left.
import ./deck { Card }
import ./game { Game, soap_price }
import ./hats { Folk, Hat, Wool }
import ./route { Stop, best_route, can_follow, worth, worth_by }
import ./season { Day, forecast_days, last_day, season_days }
import ./sound_plan {
  can_make, cannot_do_better, coming, is_left_by, is_part_of, is_shared_out, most_for,
  never_runs_dry, served_by,
}
import ./yarn

pub data Advice { hat: Hat, price: Int, route: List<Stop> }

pub fn Advice.profit(self) -> Int {
  claim result == @net_gain()

  worth(@route) - @price
}

spec fn Advice.net_gain(self) -> Int { route.total_gain(@route) - @price }

pub data Outlook {
  routes: List<List<Stop>>,  // A route for each card of the deck.
  unmet: List<Day>,          // The forecast, without the visitors that those routes serve.
  offers: List<Advice>,
}

pub fn outlook_for(game: Game) -> Outlook {
  require game.phase is :evening
  claim result.offers.map(advice => advice.hat) == game.today().offers
  claim every advice in result.offers { advice.price == advice.hat.price() }
  claim is_part_of(result.unmet, game.season.days)
  claim every advice in result.offers {
    can_follow(advice.route, advice.hat.size, advice.hat.wool, game.day, result.unmet)
  }

  claim every advice in result.offers {
    route.total_gain(advice.route)
      == route.most_to_gain(advice.hat.size, advice.hat.wool, game.day, result.unmet)
  }

  // The shop's own hats shrink too, and each starts from where it is tonight.
  claim result.routes.size == game.deck.cards.size
  claim every id, card in game.deck.cards {
    can_make(card, result.routes[id], game.day, forecast(game))
      and cannot_do_better(card, result.routes[id], game.day, result.unmet)
  }

  // Nothing is planned for a hat while it's on the needles.
  claim every id, card in game.deck.cards {
    if card.place is :needles(ready_on) {
      every stop in result.routes[id] { stop.day >= ready_on }
    }
  }

  // `unmet` is just the forecast, less those whom the routes serve.
  claim is_shared_out(forecast(game), result.routes, result.unmet)

  // No visitor is planned for twice, and nor is one who has already been and gone.
  claim every day in 0..result.unmet.size {
    every folk: Folk {
      to_come = if day > game.day { coming(game.season.days, day, folk) } else { 0 }
      result.routes.sum(route => served_by(route, day, folk)) <= to_come
    }
  }

  // A stop that's planned for tonight is a wash, of a hat that's there on the pile.
  claim every id, stops in result.routes {
    if stops is [first, ..] and first.day == game.day {
      game.deck.is_in_pile(id) and first.gain == -soap_price
    }
  }

  var unmet = forecast(game)
  routes = route_cards(game, edit unmet)
  offers = game.today().offers.map(hat => advise(hat, game.day, unmet))
  Outlook { routes, unmet, offers }
}

// The advice on ordering this hat tonight. The basket's yarn counts as free.
pub fn Outlook.advise_order(self, hat: Hat, game: Game) -> Advice {
  spec ready_on = game.day + yarn.knitting_nights
  claim result.hat == hat and result.price == game.basket.quote(hat).price
  claim can_follow(result.route, hat.size, hat.wool, ready_on, @unmet)
  claim route.total_gain(result.route) == route.most_to_gain(hat.size, hat.wool, ready_on, @unmet)

  // It never counts on the hat before it's ready.
  claim every stop in result.route { stop.day >= ready_on }

  stops = best_route(hat.size, hat.wool, game.ready_day(), @unmet)
  Advice { hat, price: game.basket.quote(hat).price, route: stops }
}

// Whether the till covers this new hat, and then each night's soap for it and the shop's own hats.
pub fn Outlook.can_afford(self, advice: Advice, till: Int) -> Bool {
  claim result == never_runs_dry(till - advice.price, @routes, advice.route)

  for night in 0..season_days {
    if till + @gain_with(advice, night) < advice.price { return false }
  }

  true
}

// Whether the till covers this new hat, but would then run out before the last of the soap.
pub fn Outlook.is_short_of_soap(self, advice: Advice, till: Int) -> Bool {
  claim result
    == (advice.price <= till and not never_runs_dry(till - advice.price, @routes, advice.route))

  advice.price <= till and not @can_afford(advice, till)
}

// What the shop's hats and this new one will have gained by the end of a night.
fn Outlook.gain_with(self, advice: Advice, night: Int) -> Int {
  claim result == sound_plan.gain_until(night, @routes, advice.route)

  @routes.sum(route => worth_by(route, night)) + worth_by(advice.route, night)
}

// The most profitable offer that the shop can afford, soap and all, if any of them makes a profit.
pub fn Outlook.best_buy(self, game: Game) -> Size? {
  claim if result is some(pick) {
    pick < @offers.size and game.is_legal(:buy(pick)) and @offers[pick].net_gain() > 0
  }

  // Whoever buys it, and follows the plan, is never left without a coin for a wash.
  claim if result is some(pick) {
    never_runs_dry(game.till - @offers[pick].price, @routes, @offers[pick].route)
  }

  // Nothing else that the shop can afford is better. Of two that tie, it picks the first.
  claim every offer, advice in @offers {
    has_soap = never_runs_dry(game.till - advice.price, @routes, advice.route)
    if game.is_legal(:buy(offer)) and has_soap and advice.net_gain() > 0 {
      result is some(pick) and (advice.net_gain(), -offer) <= (@offers[pick].net_gain(), -pick)
    }
  }

  var best: Size? = none, best_profit = 0
  for offer, advice in @offers {
    invariant if best is some(pick) {
      pick < offer and best_profit == @offers[pick].net_gain()
    } else {
      best_profit == 0
    }

    if advice.profit() <= best_profit { continue }
    if game.allows(:buy(offer)) and @can_afford(advice, game.till) {
      (best, best_profit) = (offer, advice.profit())
    }
  }

  best
}

// The most profitable bobble hat that the shop can order, soap and all, if any makes a profit.
pub fn Outlook.best_order(self, game: Game) -> Hat? {
  claim if result is some(pick) { pick.style is :bobble and @is_worth_ordering(pick, game) }

  // No other is better. Of two that tie, it picks the smaller, and then the cheaper wool.
  claim every hat: Hat {
    if hat.style is :bobble and @is_worth_ordering(hat, game) {
      result is some(pick)
        and (@advise_order(hat, game).net_gain(), -hat.size, -hat.wool.ball_price)
          <= (@advise_order(pick, game).net_gain(), -pick.size, -pick.wool.ball_price)
    }
  }

  bobble_hats
    .filter(hat => @is_worth_ordering(hat, game))
    .min_by(hat => (-@advise_order(hat, game).profit(), hat.size, hat.wool.ball_price))
}

const bobble_hats: List<Hat> =
  Folk.all.flat_map(folk => Wool.all.map(wool => Hat { size: folk.size, wool }))

fn Outlook.is_worth_ordering(self, hat: Hat, game: Game) -> Bool {
  spec shown = @advise_order(hat, game)
  spec has_soap = never_runs_dry(game.till - shown.price, @routes, shown.route)
  claim result == (game.is_legal(:order(hat)) and has_soap and shown.net_gain() > 0)

  advice = @advise_order(hat, game)
  advice.profit() > 0 and game.order_refusal(hat) is none and @can_afford(advice, game.till)
}

// The cards whose routes begin with a wash tonight.
pub fn Outlook.to_wash(self, today: Int) -> List<Int> {
  claim result.all_distinct(id => id)
  claim every id: Int {
    result.has(id) == (@routes.get(id) is some([first, ..]) and first.day == today)
  }

  List.filled_by(@routes.size, id => Int(id)).filter(id => @routes[id].first()?.day == today)
}

// The season up to the end of the forecast, without the visitors who have been and gone.
fn forecast(game: Game) -> List<Day> {
  claim result.size == min(game.day + 1 + forecast_days, game.season.days.size)
  claim every number, day in result {
    real = game.season.days[number]
    is_over = number <= game.day
    day.party == real.party
      and (if is_over { day.visitors.is_empty() } else { day.visitors == real.visitors })
  }

  known_days = min(game.day + forecast_days, last_day) + 1
  List.filled_by(known_days, number => {
    day = game.season.days[number]
    Day { visitors: if number > game.day { day.visitors } else { [] }, party: day.party }
  })
}

fn route_cards(game: Game, edit unmet: List<Day>) -> List<List<Stop>> {
  claim is_part_of(unmet, old unmet)
  claim result.size == game.deck.cards.size
  claim every id, card in game.deck.cards { can_make(card, result[id], game.day, old unmet) }
  claim every id, card in game.deck.cards { cannot_do_better(card, result[id], game.day, unmet) }
  claim is_shared_out(old unmet, result, unmet)

  cards = game.deck.cards
  var routes = List.filled(cards.size, List<Stop>())
  choosers = choosers_in_turn(game)
  for turn, id in choosers {
    invariant every later in turn..choosers.size { routes[choosers[later]].is_empty() }
    invariant is_shared_out(old unmet, routes, unmet)
    invariant is_part_of(unmet, old unmet)
    invariant every earlier in choosers[..turn] {
      cannot_do_better(cards[earlier], routes[earlier], game.day, unmet)
    }

    routes[id] = route_of(cards[id], game.day, unmet)
    prove can_make(cards[id], routes[id], game.day, old unmet)
    spec before = unmet
    cross_off_route(routes[id], edit unmet)

    // This hat has taken its best route. The earlier hats' stay the best, since fewer are left.
    proof sound_plan.is_best_once_chosen(cards[id], routes[id], game.day, before, unmet)
    prove every earlier in choosers[..turn] {
      cannot_do_better(cards[earlier], routes[earlier], game.day, unmet)
    } by {
      sound_plan.stays_best(cards[earlier], routes[earlier], game.day, before, unmet)
    }
  }

  routes
}

// The cards, as they take turns to choose their visitors. The dearest wools choose first, and then
// the smallest hats, which have the fewest chances. Tonight's purchases and order come last, so
// that each keeps the route that it was sold with.
fn choosers_in_turn(game: Game) -> List<Size> {
  claim result.size == game.deck.cards.size and result.all_distinct(id => id)
  claim every id: Size { result.has(id) == (id < game.deck.cards.size) }

  cards = game.deck.cards
  var ids: List<Size> = List.filled_by(cards.size, id => id)
  newcomers = game.bought.size + (if game.tonights_order() is none { 0 } else { 1 })
  ids[..cards.size - newcomers].sort_by(id => (-cards[id].hat.wool.fee, cards[id].hat.size))
  ids
}

fn route_of(card: Card, today: Size, days: [Day]) -> List<Stop> {
  claim can_make(card, result, today, days)
  claim route.total_gain(result) == most_for(card, today, days)
  claim every stop in result { rents_if_wanted(stop, days) }

  match card.place {
    :gone => []
    :needles(ready_on) => best_route(card.hat.size, card.hat.wool, ready_on, days)
    :wash(back_on) => best_route(card.hat.size - 1, card.hat.wool, back_on, days)
    else => best_route(card.hat.size, card.hat.wool, today, days)
  }
}

// Crossing off goes by size alone, so it relies on a hat never being washed clean while it's
// wanted.
spec fn rents_if_wanted(stop: Stop, days: [Day]) -> Bool {
  0 <= stop.day < days.size and every folk: Folk {
    if folk.size == stop.size { (stop.gain > 0) == (coming(days, stop.day, folk) > 0) }
  }
}

fn cross_off_route(stops: [Stop], edit unmet: List<Day>) {
  proved require stops.all_distinct(stop => stop.day)
  proved require every stop in stops { rents_if_wanted(stop, unmet) }
  claim is_part_of(unmet, old unmet)
  claim is_left_by(stops, old unmet, unmet)

  for stop in stops { cross_off(stop, edit unmet) }
}

fn cross_off(stop: Stop, edit unmet: List<Day>) {
  proved require rents_if_wanted(stop, unmet)
  claim is_part_of(unmet, old unmet)
  claim is_left_by([stop], old unmet, unmet)

  position = unmet[stop.day].visitors.find_where(folk => folk.size == stop.size) else return
  unmet[stop.day].visitors.remove(position)
}

fn advise(hat: Hat, today: Size, unmet: [Day]) -> Advice {
  Advice { hat, price: hat.price(), route: best_route(hat.size, hat.wool, today, unmet) }
}
