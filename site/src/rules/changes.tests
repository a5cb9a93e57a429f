// Tonight's changes, and taking them back: first examples, and then a model to play against.
import random
import ./advice { outlook_for }
import ./deck { Card }
import ./diary { Diary }
import ./hats { Wool }
import ./rival
import ./samples { first_evening_after, giant_hat, yarn_in }
import ./season { SeasonNumber }

test "tonight's changes are listed in the order made, each with its hat" {
  diary = first_evening_after([:buy(1), :unravel(2), :order(giant_hat), :wash(8)])
  expect diary.tonight().map(change => (change.move, change.hat.description())) == [
    (Move.buy(1), "size 5 cashmere bobble hat"),
    (:unravel(2), "size 5 merino bobble hat"),
    (:order(giant_hat), "size 7 merino bobble hat"),
    (:wash(8), "size 5 cashmere bobble hat"),
  ]
}

test "each evening's list starts empty, and there's none by day" {
  var diary = first_evening_after([])
  expect diary.tonight().is_empty()
  diary.play(:buy(1))
  for move in [Move.open, :close] {
    diary.play(move)
    expect diary.tonight().is_empty()
  }
}

fn take_back_line(edit diary: Diary, line: Int) { diary.take_back(diary.tonight()[line]) }

test "taking back a purchase returns its price and its offer, and leaves the later changes" {
  var diary = first_evening_after([:buy(1), :wash(1), :unravel(2)])
  expect diary.game().till == 20
  take_back_line(edit diary, 0)
  expect diary == first_evening_after([:wash(1), :unravel(2)])
  game = diary.game()
  expect game.till == 31 and yarn_in(game) == [0, 5, 0] and outlook_for(game).best_buy(game) == 1
}

test "Undo never brings back a change that was taken back" {
  var diary = first_evening_after([:buy(1), :wash(1), :unravel(2)])
  take_back_line(edit diary, 1)
  expect diary == first_evening_after([:buy(1), :unravel(2)])
  diary.undo()
  expect diary == first_evening_after([:buy(1)])
  diary.undo()
  expect diary == first_evening_after([]) and not diary.can_undo()
}

test "when a new hat is taken back, later washes and unravelings stay on their own hats" {
  first = each(Move.buy(0), :order(giant_hat))
  var diary =
    first_evening_after([:buy(3), first, :buy(2), :wash(8), each(Move.wash(10), :unravel(10))])
  cards = diary.game().deck.cards
  take_back_line(edit diary, 1)
  expect diary.game().deck.cards == cards[..9] + cards[10..]
}

test "only taking back a new hat moves others up in the deck" {
  tonight =
    first_evening_after([:buy(3), :order(giant_hat), :buy(2), :unravel(8), :wash(10)]).tonight()
  moved = tonight.map(change => [8, 9, 10].map(id => change.id_once_taken_back(id)))
  expect moved == [[none, 8, 9], [8, none, 9], [8, 9, none], [8, 9, 10], [8, 9, 10]]
}

test "a purchase has to stay until the wash or the unraveling of its hat is taken back" {
  chore = each(Move.wash(8), :unravel(8))
  var diary = first_evening_after([:buy(1), :buy(2), chore])
  take_back_line(edit diary, 0)
  expect diary == first_evening_after([:buy(1), :buy(2), chore])
  expect blocker_of(0, diary.tonight())?.move == chore
  for line in [2, 0] { take_back_line(edit diary, line) }
  expect diary == first_evening_after([:buy(2)])
}

test "an unraveling has to stay just if the order would have bought more balls without it" {
  (size, is_needed) = each((6, false), (7, true))
  order = Move.order(Hat { size, wool: :lambswool })
  var diary = first_evening_after([:unravel(4), :unravel(1), order])
  take_back_line(edit diary, 0)
  expect diary.game().till == 31 and diary.game().deck.is_in_pile(4) != is_needed
  expect yarn_in(diary.game())[0] == (if is_needed { 3 } else { 0 })
}

test "yarn that came after an order can't stand in for the yarn that it took" {
  moves = [Move.unravel(4), :order(Hat { size: 4, wool: :lambswool }), :unravel(1)]
  var diary = first_evening_after(moves)
  take_back_line(edit diary, 0)
  expect diary == first_evening_after(moves)
}

test "an order doesn't need an unraveling of another wool" {
  var diary = first_evening_after([:unravel(4), :order(giant_hat)])
  take_back_line(edit diary, 0)
  expect diary == first_evening_after([:order(giant_hat)])
}

test "a change can't be taken back twice, or once the shop has opened" {
  var diary = first_evening_after([:buy(1), :buy(2), :wash(4)])
  listed = diary.tonight()
  for _ in 0..2 { diary.take_back(listed[0]) }
  for move in [Move.open, :close] {
    diary.play(move)
    diary.take_back(listed[2])
  }

  expect diary == first_evening_after([:buy(2), :wash(4), :open, :close])
}

test "in a save that was cut short, taking back doesn't let in the move that was refused" {
  var diary = Diary { moves: [:close, :buy(2), :wash(0), :buy(3)] }
  expect diary.tonight().size == 2
  take_back_line(edit diary, 0)
  expect diary.moves == [:close, :wash(0)]
}

// The model is a list of receipts, each with the coins and yarn that its change gave or took at the
// time. A hat is known by a tag that never changes, unlike its position in the deck.
data Receipt { move: Move, tag: Int, hat: Hat, coins: Int, balls: Int }

data Shop { till: Int, yarn: List<Int>, bought: List<Int> = [], cards: Map<Int, Card> = Map() }

// There's no shop if a receipt's hat or yarn is missing.
fn add_up(at_closing: Game, receipts: [Receipt]) -> Shop? {
  var shop = Shop { till: at_closing.till, yarn: yarn_in(at_closing) }
  for tag, card in at_closing.deck.cards { shop.cards[tag] = card }
  for receipt in receipts {
    Receipt { move, tag, hat, coins, balls } = receipt
    shop.till += coins
    shop.yarn[Int(hat.wool)] += balls
    if shop.yarn[Int(hat.wool)] < 0 { return none }
    if move is :wash(_) | :unravel(_) and not shop.cards.has(tag) { return none }
    if move is :buy(offer) { shop.bought.push(offer) }
    place: deck.Place = match move {
      :buy(_) => :pile
      :order(_) => :needles(at_closing.day + 2)
      :wash(_) => :wash(at_closing.day + hat.wool.nights)
      else => :gone
    }

    shop.cards[tag] = Card { hat, place }
  }

  shop
}

// This favors the newest hats, so that one change often needs another.
fn random_change(game: Game, edit rng: random.Rng) -> Move {
  hats = game.deck.cards.size
  id = hats - 1 - rng.below([3, hats][rng.below(2)])
  hat = Hat { size: rng.below(7) + 1, wool: Wool.all[rng.below(3)] }
  [Move.buy(rng.below(4)), :order(hat), :wash(id), :unravel(id)][rng.below(4)]
}

fn play_random_evening(edit diary: Diary, edit rng: random.Rng) {
  at_closing = diary.game()
  var receipts = List<Receipt>()
  for new_tag in 100..125 {
    (game, tonight) = (diary.game(), diary.tonight())
    shop = add_up(at_closing, receipts) else panic("the model lost a hat or some yarn")
    expect game.till == shop.till and yarn_in(game) == shop.yarn and game.bought == shop.bought
    expect game.deck.cards == shop.cards.values()
    expect tonight.map(change => change.hat) == receipts.map(receipt => receipt.hat)

    roll = if receipts.is_empty() { 0 } else { rng.below(12) }
    if roll < 8 {
      move = random_change(game, edit rng)
      diary.play(move) catch _ { continue }
      after = diary.game()
      id = if move is :wash(picked) | :unravel(picked) { picked } else { game.deck.cards.size }
      hat = after.deck.cards[id].hat
      balls = after.basket.balls(hat.wool) - game.basket.balls(hat.wool)
      tag = shop.cards.keys().get(id) else new_tag
      receipts.push(Receipt { move, tag, hat, coins: after.till - game.till, balls })
    } else if roll < 11 {
      line = rng.below(receipts.size)
      diary.take_back(tonight[line])
      others = receipts[..line] + receipts[line + 1..]
      if add_up(at_closing, others) is not none { receipts = others }
    } else {
      diary.undo()
      _ = receipts.pop()
    }
  }
}

test "changes that are made, taken back and undone at random agree with their receipts" (
  season: SeasonNumber,
) {
  var diary = Diary { season }, rng = random.new(season)
  for _ in 0..3 {
    while diary.game().phase is :trading { diary.play(rival.next_move(diary.game())) }
    play_random_evening(edit diary, edit rng)
    diary.play(:open)
  }
}
