import ./samples {
  doll_hat, evening_with, first_evening, fox_hat, game_with, gnome_hat, pass_days, rent_out,
  troll_hat, yarn_in,
}

test "a customer takes only their own size, and only one hat" {
  var game = game_with([fox_hat, fox_hat], [Day { visitors: [:human, :fox, :gnome] }])
  expect game.play(:rent(0, 0)) fails Refusal.wrong_size
  expect game.play(:rent(0, 2)) fails Refusal.wrong_size
  game.play(:rent(0, 1))
  expect game.play(:rent(1, 1)) fails Refusal.not_there
  expect game.till == 15 and game.deck.hats_at(:worn) == [fox_hat]
}

test "a rented hat's slot is filled from the pile" {
  var game = game_with(List.filled(6, fox_hat), [Day { visitors: [:fox, :fox] }])
  game.play(:rent(2, 0))
  expect game.deck.hat_in(2) == fox_hat
  game.play(:rent(2, 1))
  expect game.deck.hat_in(2) is none
}

test "tricks add up, and a party doubles only the wool's fee" {
  topper = Hat { size: 7, wool: :lambswool, style: :topper }
  beret = Hat { size: 4, wool: :cashmere, style: :beret }
  var game =
    game_with([topper, beret, doll_hat], [Day { visitors: [:giant, :fox, :doll], party: :fox }])

  expect rent_out(edit game, topper) == 3
  expect rent_out(edit game, doll_hat) == 3 + 1
  expect rent_out(edit game, beret) == 8 + 8 + 2 + 1
}

test "a wizard hat counts what's in the wash, and not what's worn" {
  wizard = Hat { size: 5, wool: :lambswool, style: :wizard }
  var game = game_with(
    [wizard, fox_hat, fox_hat, doll_hat],
    [Day { visitors: [] }, Day { visitors: [:human, :doll] }],
  )

  for move in [Move.close, :wash(1), :wash(2), :open] { game.play(move) }
  expect game.till == 8
  expect rent_out(edit game, doll_hat) == 3
  expect rent_out(edit game, wizard) == 3 + 2
}

test "a rummage swaps only as many misfits as the pile can replace" {
  var game = game_with(List.filled(7, doll_hat), [Day { visitors: [:giant] }])
  game.play(:rummage)
  expect game.till == 8 and game.deck.hats_at(:aside).size == 2 and game.misfit_count() == 5
  expect game.play(:rummage) fails Refusal.not_there
}

test "in any hand, a rummage sets aside every misfit that the pile can replace" (
  wearers: List<Folk>,
  visitors: [Folk; 2],
) {
  stock = wearers.map(folk => Hat { size: folk.size, wool: :merino })
  var game = game_with(stock, [Day { visitors }])
  while game.allows(:rummage) {
    hand = deck.slots.filter_map(slot => game.deck.hat_in(slot))
    misfits = hand.count(hat => visitors.all(folk => folk.size != hat.size))
    (pile, aside) = (game.deck.hats_at(:pile).size, game.deck.hats_at(:aside).size)
    game.play(:rummage)
    expect game.deck.hats_at(:aside).size == aside + min(misfits, pile)
  }
}

test "a deerstalker makes rummaging free until closing time" {
  deerstalker = Hat { size: 4, wool: :merino, style: :deerstalker }
  var game = game_with(List.filled(8, deerstalker), [Day { visitors: [:fox] }])
  expect game.play(:rummage) fails Refusal.not_there
  for move in [Move.rent(0, 0), :rummage, :close, :open] { game.play(move) }
  expect game.till == 15 and game.rummage_cost() == 2
}

test "an offer is sold once, in the evening, to someone who can pay" {
  offers: List<Hat> = [doll_hat, Hat { size: 7, wool: :cashmere }, troll_hat]
  var game = game_with([], [Day { visitors: [], offers }])
  expect game.play(:buy(0)) fails Refusal.wrong_time
  game.play(:close)
  game.play(:buy(0))
  expect game.play(:buy(0)) fails Refusal.not_there
  expect game.play(:buy(1)) fails Refusal.too_dear
  game.play(:buy(2))
  expect game.till == 0 and game.deck.hats_at(:pile) == [doll_hat, troll_hat]
  expect game.play(:wash(0)) fails Refusal.too_dear
}

test "a hat in the wash can't be washed again or unraveled" {
  var game = game_with([fox_hat, doll_hat], [])
  for move in [Move.close, :wash(0), :unravel(1)] { game.play(move) }
  expect game.play(
    each(Move.wash(0), :unravel(0), :wash(1), :wash(2), :wash(-1))
  ) fails Refusal.not_there
}

test "the season ends when the fifteenth day closes" {
  var game = evening_with([], [])
  pass_days(edit game, 14)
  expect game.phase is :over and game.ledger().size == 15
  expect game.play(:open) fails Refusal.wrong_time
}

test "unraveling gives a ball of the hat's wool for each size that it has left, and no coins" {
  var game = game_with([troll_hat, fox_hat, doll_hat], [])
  expect yarn_in(game) == [0, 0, 0]
  for move in [Move.close, :unravel(0), :wash(2)] { game.play(move) }
  expect yarn_in(game) == [0, 6, 0]
  pass_days(edit game, 1)
  for move in [Move.unravel(1), :unravel(2)] { game.play(move) }
  expect yarn_in(game) == [1, 10, 0] and game.till == 9
}

test "each pom-pom gives one ball, on the morning that it leaves the wash" {
  stock = [Wool.lambswool, :merino, :cashmere, :cashmere].map(wool => Hat { size: 1, wool })
  var game = evening_with(stock + [doll_hat], [])
  for id in 0..5 { game.play(:wash(id)) }
  expect yarn_in(game) == [0, 0, 0]
  for balls in [[1, 0, 0], [1, 1, 0], [1, 1, 2], [1, 1, 2]] {
    for move in [Move.open, :close] {
      game.play(move)
      expect yarn_in(game) == balls
    }
  }
}

test "an order is paid for at once, and takes only the yarn that it needs" {
  var game = first_evening()
  game.play(:unravel(1))
  expect yarn_in(game) == [6, 0, 0] and game.basket.quote(fox_hat).price == 9
  game.play(:order(Hat { size: 4, wool: :lambswool, style: :wizard }))
  expect game.till == 28 and game.entry.spent == 4 and yarn_in(game) == [2, 0, 0]
}

test "an ordered hat is out of reach for two nights, and then comes at the size ordered" {
  hat = Hat { size: 7, wool: :lambswool }
  var game = first_evening()
  for move in [Move.order(hat), :open, :close] {
    game.play(move)
    expect game.deck.cards[8..] == [Card { hat, place: :needles(2) }] and game.till == 24
    expect not game.allows(:wash(8)) and not game.allows(:unravel(8))
    expect game.allows(:order(hat)) == (move is :close)
  }

  game.play(:open)
  expect game.deck.cards[8].hat == hat and game.deck.cards[8].place is :pile | :hand(_)
  game.play(:close)
  expect yarn_in(game) == [0, 0, 0]
  game.play(:open)
  expect yarn_in(game) == [0, 0, 1] and game.deck.cards.size == 9
}

test "a hat that's ready is dealt that very morning, and a wizard hat doesn't count it before" {
  wizard = Hat { size: 5, wool: :cashmere, style: :wizard }
  var game = game_with([wizard], [Day { visitors: [] }, Day { visitors: [:human] }])
  for move in [Move.close, :order(doll_hat), :open] { game.play(move) }
  expect rent_out(edit game, wizard) == 8 and game.deck.hat_in(0) is none
  for move in [Move.close, :open] { game.play(move) }
  expect game.deck.hat_in(0) == doll_hat
}

test "one order is taken each evening, for a real hat, from someone who can pay" {
  var game = game_with([], [])
  expect game.play(:order(doll_hat)) fails Refusal.wrong_time
  game.play(:close)
  expect game.play(:order(Hat { ..doll_hat, size: 0 })) fails Refusal.wrong_size
  expect game.play(:order(Hat { ..gnome_hat, style: :deerstalker })) fails Refusal.too_dear
  expect game.allows(:order(gnome_hat))
  game.play(:order(doll_hat))
  expect game.play(:order(doll_hat)) fails Refusal.second_order
}

test "the last order is taken two nights before the last day" {
  var game = evening_with([], [])
  pass_days(edit game, 12)
  if each(false, true) { game.play(:order(doll_hat)) }
  pass_days(edit game, 1)
  expect game.play(:order(doll_hat)) fails Refusal.too_late
}
