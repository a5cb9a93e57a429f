import ./advice { outlook_for }
import ./deck { slots }
import ./hats { Hat }
import ./samples { first_evening_after, giant_hat, yarn_in }

test "Undo takes back the evening's choices, and stops at closing time" {
  var diary = Diary {}
  diary.play(:close)
  at_closing = diary.game()
  for move in [Move.buy(2), :wash(0), :unravel(1)] { diary.play(move) }
  for _ in 0..5 { diary.undo() }
  expect diary.game().deck == at_closing.deck and diary.game().till == 10
  expect diary.game().phase is :evening
}

test "a save with an impossible move goes on from just before it" {
  var diary = Diary { moves: [:close, :buy(99), :open] }
  expect diary.game().phase is :evening
  diary.play(:wash(0))
  expect diary.moves == [:close, :wash(0)]
}

test "in a save that was cut short, Undo takes back the last move that was allowed" {
  var diary = Diary { moves: [:close, :wash(0), :buy(99), each(Move.open, :unravel(1))] }
  expect diary.can_undo() and diary.game().till == 9
  diary.undo()
  expect diary.moves == [:close] and diary.game().till == 10
}

test "a move that was refused leaves nothing to undo" {
  expect not Diary { moves: [:close, :buy(99)] }.can_undo()
}

test "the best takings are kept from season to season" {
  (earlier, best) = each((4, 10), (50, 50))
  var diary = Diary { best_takings: earlier }
  for turn in 0..29 {
    diary.play(if turn % 2 == 0 { :close } else { :open })
  }

  diary.start_season(2)
  expect diary == Diary { season: 2, best_takings: best }
}

test "Undo takes back an unraveling's yarn, and a new season starts with none" {
  var diary = Diary { moves: [:close, :unravel(0), :unravel(2)] }
  expect yarn_in(diary.game()) == [7, 5, 0]
  diary.undo()
  expect yarn_in(diary.game()) == [7, 0, 0]
  diary.start_season(1)
  expect yarn_in(diary.game()) == [0, 0, 0]
}

// If this fails, the orders in players' saved games will change too.
test "an order is read from a save, and Undo takes it back, yarn and all" {
  var diary = json.decode<Diary>(
    `{"moves":["close",{"unravel":2},{"order":{"size":7,"wool":"merino","style":"topper"}}]}`
  )

  expect diary.game().till == 3 and yarn_in(diary.game()) == [0, 0, 0]
  diary.undo()
  game = diary.game()
  expect game.till == 10 and yarn_in(game) == [0, 5, 0] and game.deck.cards.size == 8
}

test "any diary can be saved, read and played" (diary: Diary) {
  expect json.decode<Diary>(json.encode(diary)).game().deck == diary.game().deck
}

// This was recorded from the first version. If it fails, players' saved games will change too.
test "a game that was saved earlier still plays out the same" {
  saved = [
    `{"season":3,"best_takings":120,"moves":[`,
    `{"rent":[2,3]},{"rent":[2,1]},{"rent":[2,0]},{"rent":[0,2]},"close",{"buy":2},{"buy":1},`,
    `"open",{"rent":[1,3]},{"rent":[1,1]},"rummage",{"rent":[0,2]},"close",{"buy":1},`,
    `"open",{"rent":[0,0]},{"rent":[2,1]},{"rent":[3,3]},"rummage",{"rent":[0,2]},"close",`,
    `"open",{"rent":[0,2]},{"rent":[0,1]},{"rent":[1,3]},"close",{"buy":3},`,
    `{"wash":0},{"unravel":3}]}`,
  ].join("")

  diary = json.decode<Diary>(saved)
  var game = diary.game()
  expect diary.played() == 29 and diary.best_takings == 120
  expect game.ledger().map(it => (it.earned, it.spent)) == [(17, 8), (14, 14), (20, 2), (13, 8)]

  // There was no basket then. It has unraveled a size 5 hat, and two pom-poms are due.
  expect yarn_in(game) == [5, 0, 0]
  game.play(:open)
  expect yarn_in(game) == [6, 0, 1] and game.till == 42
  expect slots.filter_map(slot => game.deck.id_in(slot)) == [9, 0, 1, 11, 6]
}

test "tonight's changes are listed in the order made, each with its hat" {
  diary = first_evening_after([:buy(1), :unravel(2), :order(giant_hat), :wash(8)])
  expect diary.tonight().map(change => (change.move, change.hat.description())) == [
    (Move.buy(1), "size 5 cashmere bobble hat"),
    (:unravel(2), "size 5 merino bobble hat"),
    (:order(giant_hat), "size 7 merino bobble hat"),
    (:wash(8), "size 5 cashmere bobble hat"),
  ]
}

test "each evening's list starts empty, and there's none by day" {
  var diary = first_evening_after([])
  expect diary.tonight().is_empty()
  diary.play(:buy(1))
  for move in [Move.open, :close] {
    diary.play(move)
    expect diary.tonight().is_empty()
  }
}

fn take_back_line(edit diary: Diary, line: Int) { diary.take_back(diary.tonight()[line]) }

test "taking back a purchase returns its price and its offer, and leaves the later changes" {
  var diary = first_evening_after([:buy(1), :wash(1), :unravel(2)])
  expect diary.game().till == 20
  take_back_line(edit diary, 0)
  expect diary == first_evening_after([:wash(1), :unravel(2)])
  game = diary.game()
  expect game.till == 31 and yarn_in(game) == [0, 5, 0] and outlook_for(game).best_buy(game) == 1
}

test "Undo never brings back a change that was taken back" {
  var diary = first_evening_after([:buy(1), :wash(1), :unravel(2)])
  take_back_line(edit diary, 1)
  expect diary == first_evening_after([:buy(1), :unravel(2)])
  diary.undo()
  expect diary == first_evening_after([:buy(1)])
  diary.undo()
  expect diary == first_evening_after([]) and not diary.can_undo()
}

test "when a new hat is taken back, later washes and unravelings stay on their own hats" {
  first = each(Move.buy(0), :order(giant_hat))
  var diary =
    first_evening_after([:buy(3), first, :buy(2), :wash(8), each(Move.wash(10), :unravel(10))])
  cards = diary.game().deck.cards
  take_back_line(edit diary, 1)
  expect diary.game().deck.cards == cards[..9] + cards[10..]
}

test "a purchase has to stay until the wash or the unraveling of its hat is taken back" {
  chore = each(Move.wash(8), :unravel(8))
  var diary = first_evening_after([:buy(1), :buy(2), chore])
  take_back_line(edit diary, 0)
  expect diary == first_evening_after([:buy(1), :buy(2), chore])
  expect blocker_of(0, diary.tonight())?.move == chore
  for line in [2, 0] { take_back_line(edit diary, line) }
  expect diary == first_evening_after([:buy(2)])
}

test "an unraveling has to stay just if the order would have bought more balls without it" {
  (size, is_needed) = each((6, false), (7, true))
  order = Move.order(Hat { size, wool: :lambswool })
  var diary = first_evening_after([:unravel(4), :unravel(1), order])
  take_back_line(edit diary, 0)
  expect diary.game().till == 31 and diary.game().deck.is_in_pile(4) != is_needed
  expect yarn_in(diary.game())[0] == (if is_needed { 3 } else { 0 })
}

test "yarn that came after an order can't stand in for the yarn that it took" {
  moves = [Move.unravel(4), :order(Hat { size: 4, wool: :lambswool }), :unravel(1)]
  var diary = first_evening_after(moves)
  take_back_line(edit diary, 0)
  expect diary == first_evening_after(moves)
}

test "an order doesn't need an unraveling of another wool" {
  var diary = first_evening_after([:unravel(4), :order(giant_hat)])
  take_back_line(edit diary, 0)
  expect diary == first_evening_after([:order(giant_hat)])
}

test "a change can't be taken back twice, or once the shop has opened" {
  var diary = first_evening_after([:buy(1), :buy(2), :wash(4)])
  listed = diary.tonight()
  for _ in 0..2 { diary.take_back(listed[0]) }
  for move in [Move.open, :close] {
    diary.play(move)
    diary.take_back(listed[2])
  }

  expect diary == first_evening_after([:buy(2), :wash(4), :open, :close])
}

test "in a save that was cut short, taking back doesn't let in the move that was refused" {
  var diary = Diary { moves: [:close, :buy(2), :wash(0), :buy(3)] }
  expect diary.tonight().size == 2
  take_back_line(edit diary, 0)
  expect diary.moves == [:close, :wash(0)]
}
