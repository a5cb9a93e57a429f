import ./game { Move }
import ./hats { Style, Wool }
import ./rival
import ./samples {
  evening_with, first_evening, fox_hat, game_with, giant_hat, gnome_hat, mouse_hat, pass_days,
  rent_out,
}
import ./season { Season, SeasonNumber }

test "an offer is judged by the visitors that the shop's own hats will miss" {
  days: List<Day> = [
    Day { visitors: [:giant], offers: [giant_hat] },
    Day { visitors: [:giant] },
    Day { visitors: [:giant] },
    Day { visitors: [:troll] },
  ]

  expect outlook_for(evening_with([], days)).offers[0].profit() == 5 + 5 - 9
  expect outlook_for(evening_with([giant_hat], days)).offers[0].route
    == [Stop { day: 2, size: 7, gain: 5 }]
}

test "a hat in the wash is counted at the size, and from the day, that it comes back" {
  both = Day { visitors: [:giant, :troll] }
  var game = evening_with([giant_hat], [both, both, both])
  game.play(:wash(0))
  outlook = outlook_for(game)
  expect outlook.routes == [[Stop { day: 2, size: 6, gain: 5 }]]
  expect outlook.unmet.map(day => day.visitors)
    == [[], [:giant, :troll], [:giant], [], [], [], [], []]
}

test "a hat that went in the wash last night has only the rest of its time to serve" {
  troll = Day { visitors: [:troll] }
  var game = evening_with([giant_hat], [troll, troll, troll])
  game.play(:wash(0))
  pass_days(edit game, 1)
  expect outlook_for(game).routes == [[Stop { day: 2, size: 6, gain: 5 }]]
}

test "an unraveled hat leaves its visitors to the offers" {
  giant = Day { visitors: [:giant], offers: [giant_hat] }
  var game = evening_with([giant_hat], [giant, giant])
  expect outlook_for(game).offers[0].route.is_empty()
  game.play(:unravel(0))
  expect outlook_for(game).routes[0].is_empty()
  expect outlook_for(game).offers[0].route == [Stop { day: 1, size: 7, gain: 5 }]
}

test "a hat on the needles is counted at its full size, from the day that it's ready" {
  giant = Day { visitors: [:giant] }
  var game = evening_with([], [giant, giant, giant, giant])
  game.play(:order(Hat { size: 7, wool: :lambswool }))
  pass_days(edit game, each(0, 1))
  expect outlook_for(game).routes == [[Stop { day: 2, size: 7, gain: 3 }]]
}

test "no offer counts on the visitors of a hat that's been ordered" {
  var game = first_evening()
  expect outlook_for(game).best_buy(game) == 1 and outlook_for(game).offers[1].profit() == 5
  game.play(:order(Hat { size: 5, wool: :cashmere }))
  outlook = outlook_for(game)
  expect game.till == 32 - 16 and outlook.routes[8] == [Stop { day: 4, size: 5, gain: 16 }]
  expect outlook.offers[1].route.is_empty() and outlook.offers[1].profit() == -11
  expect outlook.best_buy(game) is none
}

test "an order takes its turn with the night's purchases, and next evening goes by its wool" {
  plain_hat = Hat { size: 1, wool: :lambswool }
  order = Move.order(mouse_hat)
  (moves, next_gains) = each(([Move.buy(0), order], [3, 0, 8]), ([order, Move.buy(0)], [3, 8, 0]))
  var days = List.filled(3, Day { visitors: [], offers: [plain_hat] })
  days.push(Day { visitors: [:mouse, :mouse] })
  var game = evening_with([plain_hat], days)
  for move in moves { game.play(move) }
  expect outlook_for(game).routes.map(stops => stops.size) == [1, 1, 0]
  pass_days(edit game, 1)
  expect outlook_for(game).routes.map(stops => worth(stops)) == next_gains
}

test "each visitor gets one hat, and the rest are left over" {
  (hats, planned, left) = each((1, 1, 2), (3, 3, 0), (5, 3, 0))
  giants = Day { visitors: [:giant, :giant, :giant] }
  outlook = outlook_for(evening_with(List.filled(hats, giant_hat), [giants, giants]))
  expect outlook.routes.sum(route => route.size) == planned
  expect outlook.unmet[1].visitors.size == left
}

test "a hat that's bought keeps its advised route, and upsets no other" (number: SeasonNumber) {
  var game = Game(Season(number))
  game.play(:close)
  for offer in 0..4 {
    if not game.allows(:buy(offer)) { continue }
    before = outlook_for(game)
    game.play(:buy(offer))
    expect outlook_for(game).routes == before.routes + [before.offers[offer].route]
  }
}

test "on every evening of a season, buying or washing as advised upsets no route" (
  number: SeasonNumber,
) {
  var game = Game(Season(number))
  while game.phase is not :over {
    move = rival.next_move(game)
    if move is not :buy(_) | :wash(_) {
      game.play(move)
      continue
    }

    before = outlook_for(game)
    var promised = copy before.routes
    if move is :buy(offer) { promised.push(before.offers[offer].route) }
    if move is :wash(id) { promised[id].remove(0) }
    game.play(move)
    expect outlook_for(game).routes == promised
  }
}

test "a dearer wool has first choice of the visitors, and then a smaller hat" {
  runner_up = each(Hat { size: 4, wool: :lambswool }, Hat { size: 5, wool: :merino })
  days: List<Day> = [Day { visitors: [] }, Day { visitors: [] }, Day { visitors: [:fox] }]
  expect outlook_for(evening_with([runner_up], days)).unmet[2].visitors.is_empty()
  expect outlook_for(evening_with([runner_up, fox_hat], days)).routes
    == [[], [Stop { day: 2, size: 4, gain: 5 }]]
}

test "the best buy is the most profitable offer that the shop can still buy" {
  // These cost 4, 4, 2, 14 and 3, and the till has 10.
  offers: List<Hat> = [
    Hat { size: 2, wool: :merino },
    Hat { size: 1, wool: :cashmere },
    Hat { size: 2, wool: :lambswool },
    Hat { size: 7, wool: :cashmere },
    Hat { size: 4, wool: :lambswool },
  ]

  var days = List.filled(5, Day { visitors: [], offers })
  days[1] = Day { visitors: [:giant, :fox, :doll, :mouse], party: :giant }
  days[4] = Day { visitors: [:troll] }
  var game = evening_with([], days)
  outlook = outlook_for(game)
  expect outlook.offers.map(advice => advice.profit()) == [1, 4, 1, 10, 0]

  for best in [1, 0] {
    expect outlook_for(game).best_buy(game) == best
    game.play(:buy(best))
  }

  // The other doll's hat is still within reach, but there's no longer a doll for it.
  expect game.allows(:buy(2)) and outlook_for(game).best_buy(game) is none
}

test "an offer that only breaks even isn't a best buy" {
  fox = Day { visitors: [:fox], offers: [Hat { size: 4, wool: :lambswool }] }
  game = evening_with([], [fox, fox])
  expect outlook_for(game).offers[0].profit() == 0
  expect outlook_for(game).best_buy(game) is none
}

test "an offer isn't the best buy if it takes the coin that its own soap needs" {
  var game = Game(Season(78))
  for move in [Move.rummage, :close] { game.play(move) }
  outlook = outlook_for(game)
  advice = outlook.offers[2]
  expect advice.profit() == 6 and advice.hat.price() == game.till
  expect advice.route[0] == Stop { day: 0, size: 5, gain: -1 }
  expect outlook.best_buy(game) is none
}

test "the best buy leaves soap for the shop's own hats, unless a fee comes in first" {
  // The first offer takes all ten coins. The giant's hat has to be washed on day 2, for the troll.
  (party_day, best) = each((2, 0), (3, 1))
  offers: List<Hat> = [
    Hat { size: 4, wool: :cashmere, style: :deerstalker },
    Hat { size: 2, wool: :cashmere },
  ]

  var days = List.filled(4, Day { visitors: [], offers })
  days[party_day] = Day { visitors: [:fox, :doll], party: :fox }
  days.push(Day { visitors: [:troll] })
  game = evening_with([giant_hat], days)
  outlook = outlook_for(game)
  expect outlook.offers.map(advice => advice.profit()) == [6, 2]
  expect outlook.best_buy(game) == best
}

// An order's price, its route and its profit.
fn order_slip(hat: Hat, game: Game) -> (Int, Text, Int) {
  advice = outlook_for(game).advise_order(hat, game)
  stops = advice.route.map(stop => "{season.short_date(stop.day)} {stop.errand()} {stop.gain}")
  (advice.price, stops.join(", "), advice.profit())
}

test "an order's route starts on its ready day, so it misses a visitor whom an offer serves" {
  game = first_evening()
  offer = outlook_for(game).offers[3]
  expect offer.hat == Hat { size: 3, wool: :lambswool, style: :topper }
  expect offer.route[0] == Stop { day: 1, size: 3, gain: 3 }
  expect order_slip(offer.hat, game) == (6, "Fri 5 wash -1, Mon 6 wash -1, Tue 7 mouse 3", -5)
}

test "the advice on an order counts the style's markup, and the basket's yarn as free" {
  var game = first_evening()
  expect order_slip(giant_hat, game) == (15, "Thu 4 giant 5, Mon 6 troll 5", -5)
  expect order_slip(Hat { ..giant_hat, style: :topper }, game).0 == 17
  game.play(:unravel(2))
  expect order_slip(giant_hat, game) == (5, "Thu 4 giant 5, Mon 6 troll 5", 5)
}

test "the best order is the most profitable bobble hat, until a hat has been ordered" {
  var game = first_evening()
  expect outlook_for(game).best_order(game) == mouse_hat
  expect order_slip(mouse_hat, game) == (4, "Wed 3 mouse 8", 4)
  game.play(:order(giant_hat))
  expect outlook_for(game).best_order(game) is none
}

test "the best order passes over a better hat that would leave nothing for soap" {
  var game = Game(Season(29))
  game.play(:close)
  outlook = outlook_for(game)
  cheaper_hat = Hat { size: 4, wool: :lambswool }
  expect order_slip(gnome_hat, game) == (10, "Thu 4 gnome 8, Tue 7 doll 8", 6)
  expect game.allows(:order(gnome_hat)) and outlook.to_wash(game.day) == [0]
  expect not outlook.can_afford(outlook.advise_order(gnome_hat, game), game.till)
  expect outlook.best_order(game) == cheaper_hat and order_slip(cheaper_hat, game) is (5, _, 4)
}

test "of two orders that tie, the best is the smaller, and then the cheaper wool" {
  (day, best, runner_up) = each(
    (
      Day { visitors: [:fox, :doll], party: :fox },
      Hat { size: 2, wool: :cashmere },
      Hat { size: 4, wool: :lambswool },
    ),
    (
      Day { visitors: [:fox], party: :fox },
      Hat { size: 4, wool: :lambswool },
      Hat { size: 4, wool: :merino },
    ),
  )

  game = evening_with([], [day, day, day])
  expect order_slip(best, game).2 == 1 and order_slip(runner_up, game).2 == 1
  expect outlook_for(game).best_order(game) == best
}

test "an order that only breaks even isn't the best order" {
  // A human's lambswool hat costs 6, and earns that at a party. No other hat does better.
  fair = Day { visitors: [:human], party: :human }
  game = evening_with([], [fair, fair, fair])
  expect order_slip(Hat { size: 5, wool: :lambswool }, game) == (6, "Wed 3 human 6", 0)
  expect outlook_for(game).best_order(game) is none
}

test "the last order of a season can only serve the last day" {
  var game = Game(Season(1))
  game.play(:close)
  pass_days(edit game, 12)
  hat = Hat { size: 7, wool: :lambswool }
  expect game.allows(:order(hat)) and order_slip(hat, game) == (8, "Fri 15 giant 6", -2)
  expect outlook_for(game).best_order(game) is none
}

test "the advice knows no more than the forecast shows" {
  (arrival, stops) = each((7, 1), (8, 0))
  var days = List.filled(arrival, Day { visitors: [], offers: [giant_hat] })
  days.push(Day { visitors: [:giant] })
  expect outlook_for(evening_with([], days)).offers[0].route.size == stops
}

test "following the advice in a real game makes the promised profit, plus any tricks" (
  number: SeasonNumber,
) {
  // The mice on the first day pay for any offer.
  var days = Season(number).days
  days[0].visitors = [:mouse, :mouse, :mouse]
  var game = game_with(List.filled(3, mouse_hat), days)
  for _ in 0..3 { _ = rent_out(edit game, mouse_hat) }
  game.play(:close)

  offer = number % 4
  advice = outlook_for(game).offers[offer]
  promised = game.till + advice.profit()
  var tricks = 0
  game.play(:buy(offer))
  for stop in advice.route {
    while game.day < stop.day {
      game.play(if game.phase is :trading { :close } else { :open })
    }

    if stop.is_rental() {
      shrunk = Hat { ..advice.hat, size: stop.size }
      tricks += game.fee(shrunk).tricks
      _ = rent_out(edit game, shrunk)
    }

    if game.phase is :trading { game.play(:close) }
    if not stop.is_rental() { game.play(:wash(3)) }
  }

  expect game.till == promised + tricks
}

// With five hats or fewer, every clean one is dealt.
type Handful = List<(Folk, Wool, Style)> where it.size <= 5
type Evening = Int where 0 <= it < last_day

test "following the plan for every hat makes the promised takings, and misses just the unmet" (
  number: SeasonNumber,
  handful: Handful,
  evening: Evening,
) {
  expect_plan_to_pay(traded_until(evening, number, handful))
}

test "the plan still pays what it promised when a hat is on the needles" (
  number: SeasonNumber,
  handful: Handful,
  evening: Evening,
  wearer: Folk,
  wool: Wool,
  is_a_day_later: Bool,
) {
  var game = traded_until(evening, number, handful[..min(handful.size, 4)])
  game.play(:order(Hat { size: wearer.size, wool })) catch :too_dear | :too_late { return }
  if is_a_day_later { pass_days(edit game, 1) }

  // The plan ignores the till, so it can only be followed if the order has left enough for soap.
  if can_play_out(game) { expect_plan_to_pay(game) }
}

fn traded_until(evening: Evening, number: SeasonNumber, handful: [(Folk, Wool, Style)]) -> Game {
  stock = handful.map(((folk, wool, style)) => Hat { size: folk.size, wool, style })
  var game = game_with(stock, Season(number).days)
  while game.day < evening or game.phase is :trading {
    game.play(if game.phase is :evening { :open } else { rival.next_move(game) })
  }

  game
}

fn expect_plan_to_pay(take game: Game) {
  evening = game.day
  plan = outlook_for(game)
  var promised = game.till + plan.routes.sum(stops => worth(stops))
  wash_as_planned(plan, edit game)
  for day in evening + 1..plan.unmet.size {
    game.play(:open)
    promised += rent_as_planned(plan, edit game)
    missed = game.queue.filter(it => it.rental is none).map(it => it.folk)
    expect missed == plan.unmet[day].visitors
    game.play(:close)
    wash_as_planned(plan, edit game)
  }

  expect game.till == promised
}

test "an offer or order is called affordable just when it can be had and the plan played out" (
  number: SeasonNumber,
  handful: Handful,
  evening: Evening,
  order: (Folk, Wool),
) {
  // Bobble hats have no tricks to top up the till, and a fifth hat is left for the purchase.
  stock = handful[..min(handful.size, 4)].map(((folk, wool, _)) => Hat { size: folk.size, wool })
  var days = Season(number).days
  for edit hat in days[evening].offers { hat.style = :bobble }
  var game = evening_with(stock, days)
  pass_days(edit game, evening)
  outlook = outlook_for(game)
  for offer, advice in outlook.offers { expect_true_warnings(outlook, advice, :buy(offer), game) }

  if game.ready_day() <= last_day {
    advice = outlook.advise_order(Hat { size: order.0.size, wool: order.1 }, game)
    expect_true_warnings(outlook, advice, :order(advice.hat), game)
  }
}

// The soap warning is for just those hats that can be had, but aren't affordable.
fn expect_true_warnings(outlook: Outlook, advice: Advice, move: Move, game: Game) {
  is_affordable = can_pay_and_play_out(move, game)
  expect outlook.can_afford(advice, game.till) == is_affordable
  expect outlook.is_short_of_soap(advice, game.till) == (game.allows(move) and not is_affordable)
}

fn can_pay_and_play_out(move: Move, take game: Game) -> Bool {
  game.play(move) catch :too_dear { return false }
  can_play_out(game)
}

fn can_play_out(take game: Game) -> Bool {
  plan = outlook_for(game)
  loop {
    wash_as_planned(plan, edit game) catch :too_dear { return false }
    if game.day == plan.unmet.size - 1 { return true }
    game.play(:open)
    _ = rent_as_planned(plan, edit game)
    game.play(:close)
  }
}

fn wash_as_planned(plan: Outlook, edit game: Game) {
  for id, stops in plan.routes {
    if stops.any(stop => stop.day == game.day and not stop.is_rental()) { game.play(:wash(id)) }
  }
}

// Returns what the tricks added, which the plan doesn't count.
fn rent_as_planned(plan: Outlook, edit game: Game) -> Int {
  var tricks = 0
  for id, stops in plan.routes {
    stop = stops.first_where(it => it.day == game.day and it.is_rental()) else continue
    card = game.deck.cards[id]
    :hand(slot) = card.place else panic("it isn't in the hand")
    expect card.hat.size == stop.size
    tricks += game.fee(card.hat).tricks
    game.play(:rent(slot, game.taker(card.hat) else panic("nobody wants it")))
  }

  tricks
}
