import ./deck { slots }
import ./samples { yarn_in }

test "Undo takes back the evening's choices, and stops at closing time" {
  var diary = Diary {}
  diary.play(:close)
  at_closing = diary.game()
  for move in [Move.buy(2), :wash(0), :unravel(1)] { diary.play(move) }
  for _ in 0..5 { diary.undo() }
  expect diary.game().deck == at_closing.deck and diary.game().till == 10
  expect diary.game().phase is :evening
}

test "a save with an impossible move goes on from just before it" {
  var diary = Diary { moves: [:close, :buy(99), :open] }
  expect diary.game().phase is :evening
  diary.play(:wash(0))
  expect diary.moves == [:close, :wash(0)]
}

test "in a save that was cut short, Undo takes back the last move that was allowed" {
  var diary = Diary { moves: [:close, :wash(0), :buy(99), each(Move.open, :unravel(1))] }
  expect diary.can_undo() and diary.game().till == 9
  diary.undo()
  expect diary.moves == [:close] and diary.game().till == 10
}

test "a move that was refused leaves nothing to undo" {
  expect not Diary { moves: [:close, :buy(99)] }.can_undo()
}

test "the best takings are kept from season to season" {
  (earlier, best) = each((4, 10), (50, 50))
  var diary = Diary { best_takings: earlier }
  for turn in 0..29 {
    diary.play(if turn % 2 == 0 { :close } else { :open })
  }

  diary.start_season(2)
  expect diary == Diary { season: 2, best_takings: best }
}

test "Undo takes back an unraveling's yarn, and a new season starts with none" {
  var diary = Diary { moves: [:close, :unravel(0), :unravel(2)] }
  expect yarn_in(diary.game()) == [7, 5, 0]
  diary.undo()
  expect yarn_in(diary.game()) == [7, 0, 0]
  diary.start_season(1)
  expect yarn_in(diary.game()) == [0, 0, 0]
}

// If this fails, the orders in players' saved games will change too.
test "an order is read from a save, and Undo takes it back, yarn and all" {
  var diary = json.decode<Diary>(
    `{"moves":["close",{"unravel":2},{"order":{"size":7,"wool":"merino","style":"topper"}}]}`
  )

  expect diary.game().till == 3 and yarn_in(diary.game()) == [0, 0, 0]
  diary.undo()
  game = diary.game()
  expect game.till == 10 and yarn_in(game) == [0, 5, 0] and game.deck.cards.size == 8
}

test "any diary can be saved, read and played" (diary: Diary) {
  expect json.decode<Diary>(json.encode(diary)).game().deck == diary.game().deck
}

// This was recorded from the first version. If it fails, players' saved games will change too.
test "a game that was saved earlier still plays out the same" {
  saved = [
    `{"season":3,"best_takings":120,"moves":[`,
    `{"rent":[2,3]},{"rent":[2,1]},{"rent":[2,0]},{"rent":[0,2]},"close",{"buy":2},{"buy":1},`,
    `"open",{"rent":[1,3]},{"rent":[1,1]},"rummage",{"rent":[0,2]},"close",{"buy":1},`,
    `"open",{"rent":[0,0]},{"rent":[2,1]},{"rent":[3,3]},"rummage",{"rent":[0,2]},"close",`,
    `"open",{"rent":[0,2]},{"rent":[0,1]},{"rent":[1,3]},"close",{"buy":3},`,
    `{"wash":0},{"unravel":3}]}`,
  ].join("")

  diary = json.decode<Diary>(saved)
  var game = diary.game()
  expect diary.played() == 29 and diary.best_takings == 120
  expect game.ledger().map(it => (it.earned, it.spent)) == [(17, 8), (14, 14), (20, 2), (13, 8)]

  // There was no basket then. It has unraveled a size 5 hat, and two pom-poms are due.
  expect yarn_in(game) == [5, 0, 0]
  game.play(:open)
  expect yarn_in(game) == [6, 0, 1] and game.till == 42
  expect slots.filter_map(slot => game.deck.id_in(slot)) == [9, 0, 1, 11, 6]
}
