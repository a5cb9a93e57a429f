// Trades as Aunt Purl does, but spends the evening on the first few offers, whatever they are.
fn takings_without_advice(season: Season, offers_to_buy: Int) -> Int {
  var game = Game(season)
  while game.phase is not :over {
    for offer in 0..offers_to_buy {
      if game.allows(:buy(offer)) { game.play(:buy(offer)) }
    }

    game.play(if game.phase is :evening { :open } else { next_move(game) })
  }

  game.till
}

test "taking the advice beats buying nothing, and buying blindly" {
  season = Season(each(1..=12))
  takings = play_season(season).till
  for offers_to_buy in [0, 1, 4] {
    expect takings > takings_without_advice(season, offers_to_buy)
  }
}

test "Aunt Purl finishes any season" (number: season.SeasonNumber) {
  expect play_season(Season(number)).ledger().size == 15
}

// These were recorded from the first version. They depend on the seasons, the draws, the prices and
// the advice, and a change to any but the last also changes what a saved game means.
test "a season's score to beat stays the same" {
  (number, takings) = each((1, 267), (2, 286), (77, 309), (9999, 293))
  expect play_season(Season(number)).till == takings
}
