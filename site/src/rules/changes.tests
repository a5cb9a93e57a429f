import random
import ./deck { Card }
import ./diary { Diary }
import ./hats { Wool }
import ./rival
import ./samples { yarn_in }
import ./season { SeasonNumber }

// The model is a list of receipts, each with the coins and yarn that its change gave or took at the
// time. A hat is known by a tag that never changes, unlike its position in the deck.
data Receipt { move: Move, tag: Int, hat: Hat, coins: Int, balls: Int }

data Shop { till: Int, yarn: List<Int>, bought: List<Int> = [], cards: Map<Int, Card> = Map() }

// There's no shop if a receipt's hat or yarn is missing.
fn add_up(at_closing: Game, receipts: [Receipt]) -> Shop? {
  var shop = Shop { till: at_closing.till, yarn: yarn_in(at_closing) }
  for tag, card in at_closing.deck.cards { shop.cards[tag] = card }
  for receipt in receipts {
    Receipt { move, tag, hat, coins, balls } = receipt
    shop.till += coins
    shop.yarn[Int(hat.wool)] += balls
    if shop.yarn[Int(hat.wool)] < 0 { return none }
    if move is :wash(_) | :unravel(_) and not shop.cards.has(tag) { return none }
    if move is :buy(offer) { shop.bought.push(offer) }
    place: deck.Place = match move {
      :buy(_) => :pile
      :order(_) => :needles(at_closing.day + 2)
      :wash(_) => :wash(at_closing.day + hat.wool.nights)
      else => :gone
    }

    shop.cards[tag] = Card { hat, place }
  }

  shop
}

// This favors the newest hats, so that one change often needs another.
fn random_change(game: Game, edit rng: random.Rng) -> Move {
  hats = game.deck.cards.size
  id = hats - 1 - rng.below([3, hats][rng.below(2)])
  hat = Hat { size: rng.below(7) + 1, wool: Wool.all[rng.below(3)] }
  [Move.buy(rng.below(4)), :order(hat), :wash(id), :unravel(id)][rng.below(4)]
}

fn play_random_evening(edit diary: Diary, edit rng: random.Rng) {
  at_closing = diary.game()
  var receipts = List<Receipt>()
  for new_tag in 100..125 {
    (game, tonight) = (diary.game(), diary.tonight())
    shop = add_up(at_closing, receipts) else panic("the model lost a hat or some yarn")
    expect game.till == shop.till and yarn_in(game) == shop.yarn and game.bought == shop.bought
    expect game.deck.cards == shop.cards.values()
    expect tonight.map(change => change.hat) == receipts.map(receipt => receipt.hat)

    roll = if receipts.is_empty() { 0 } else { rng.below(12) }
    if roll < 8 {
      move = random_change(game, edit rng)
      diary.play(move) catch _ { continue }
      after = diary.game()
      id = if move is :wash(picked) | :unravel(picked) { picked } else { game.deck.cards.size }
      hat = after.deck.cards[id].hat
      balls = after.basket.balls(hat.wool) - game.basket.balls(hat.wool)
      tag = shop.cards.keys().get(id) else new_tag
      receipts.push(Receipt { move, tag, hat, coins: after.till - game.till, balls })
    } else if roll < 11 {
      line = rng.below(receipts.size)
      diary.take_back(tonight[line])
      others = receipts[..line] + receipts[line + 1..]
      if add_up(at_closing, others) is not none { receipts = others }
    } else {
      diary.undo()
      _ = receipts.pop()
    }
  }
}

test "changes that are made, taken back and undone at random agree with their receipts" (
  season: SeasonNumber,
) {
  var diary = Diary { season }, rng = random.new(season)
  for _ in 0..3 {
    while diary.game().phase is :trading { diary.play(rival.next_move(diary.game())) }
    play_random_evening(edit diary, edit rng)
    diary.play(:open)
  }
}
