import ./advice { outlook_for }
import ./samples { evening_with, fox_hat, game_with, pass_days }
import ./season { Day }

const cashmere_hat = Hat { size: 4, wool: :cashmere }

test "the thread of a hat in the wash slopes from the night that it went in" {
  var game = evening_with([cashmere_hat], [])
  game.play(:wash(0))
  pass_days(edit game, 1)
  expect trail_for(:card(0), game, outlook_for(game))?.bends(game.day)
    == [(0, 4), (0, 4), (3, 3), (15, 3)]
}

test "an offer's thread passes to the hat once it's bought, and goes when that's unraveled" {
  var days = List.filled(3, Day { visitors: [], offers: [cashmere_hat] })
  days.push(Day { visitors: [:gnome] })
  var game = evening_with([], days)
  offered = trail_for(:offer(0), game, outlook_for(game)) else panic("it has no thread")
  expect offered.washes == [0, 3]
  expect offered.caption == "The advice finds 1 visitor for the size 4 cashmere bobble hat."

  game.play(:buy(0))
  expect trail_for(:offer(0), game, outlook_for(game)) is none
  expect trail_for(:card(0), game, outlook_for(game)) == offered
  game.play(:unravel(0))
  expect trail_for(:card(0), game, outlook_for(game)) is none
}

test "only a mouse's hat is said to end as a pom-pom" {
  (size, fate) = each((1, "shrinks to a pom-pom"), (2, "is back tomorrow as a size 1"))
  game = game_with([Hat { size, wool: :lambswool }], [])
  expect trail_for(:hand(0), game, none)?.caption
    == "Washed tonight, the size {size} lambswool bobble hat {fate}."
}

test "an order's thread starts on its ready day, both before it's ordered and on the needles" {
  gnome = Day { visitors: [:gnome] }
  var game = evening_with([], List.filled(6, gnome))
  chosen = trail_for(:order(fox_hat), game, outlook_for(game)) else panic("it has no thread")
  expect chosen.bends(game.day) == [(2, 4), (3, 4), (5, 3), (5, 3), (7, 2), (15, 2)]
  expect chosen.caption
    == "The advice finds 1 visitor for the size 4 merino bobble hat. It's ready on Wed 3."

  game.play(:order(fox_hat))
  expect trail_for(each(Spotlight.card(0), :order(cashmere_hat)), game, outlook_for(game)) == chosen
  pass_days(edit game, 1)
  expect trail_for(:card(0), game, outlook_for(game))?.bends(game.day) == chosen.bends(0)
}

test "a hat that would come after the season has no thread" {
  var game = evening_with([], [])
  while game.phase is :evening {
    expect (trail_for(:order(cashmere_hat), game, outlook_for(game)) is none) == (game.day == 13)
    pass_days(edit game, 1)
  }
}
