import random
import ./advice { outlook_for }
import ./game { Game, Move }
import ./hats { Style }
import ./rival
import ./samples { yarn_in }
import ./season { Season, SeasonNumber }

// Trades as Aunt Purl does, but spends much of the evening on whims, which may be refused.
fn whim(game: Game, edit rng: random.Rng) -> Move {
  hat = Hat { size: rng.below(7) + 1, wool: Wool.all[rng.below(3)], style: Style.all[rng.below(5)] }
  match rng.below(6) {
    0 | 1 => :order(hat)
    2 => :unravel(rng.below(game.deck.cards.size))
    3 => :wash(rng.below(game.deck.cards.size))
    else => rival.next_move(game)
  }
}

// The model has its own copy of the numbers, so that it also checks those.
test "through a whole season, yarn and orders agree with a plain tally" (number: SeasonNumber) {
  var game = Game(Season(number)), rng = random.new(number)
  var balls: List<Int> = [0, 0, 0], orders = List<(Int, Hat)>()
  while game.phase is not :over {
    move = whim(game, edit rng)
    before = copy game
    is_made = game.allows(move)
    if is_made { game.play(move) }

    match move {
      :order(hat) => {
        wool = Int(hat.wool)
        missing = max(hat.size - balls[wool], 0)
        price = 1 + [0, 2, 2, 3, 1][Int(hat.style)] + missing * [1, 2, 3][wool]
        is_first = orders.all(((day, _)) => day != game.day)
        expect is_made
          == (game.phase is :evening and is_first and price <= before.till and game.day <= 12)
        if not is_made { continue }
        expect game.till == before.till - price
        balls[wool] -= hat.size - missing
        orders.push((game.day, hat))
      }
      :unravel(id) if is_made => {
        hat = before.deck.cards[id].hat
        balls[Int(hat.wool)] += hat.size
      }
      else => for id, card in before.deck.cards {
        if card.hat.size == 1 and game.deck.cards[id].hat.size == 0 {
          balls[Int(card.hat.wool)] += 1
        }
      }
    }

    expect yarn_in(game) == balls
    expect game.deck.cards.filter(card => card.place is :needles(_)).map(card => card.hat)
      == orders.filter(((day, _)) => game.day < day + 2).map(((_, hat)) => hat)
  }
}

test "orders and purchases, in any order, keep the routes that they were shown with" (
  number: SeasonNumber,
) {
  var game = Game(Season(number)), rng = random.new(number)
  while game.phase is not :over {
    move = whim(game, edit rng)
    before = copy game
    game.play(move) catch _ { continue }
    shown = match move {
      :order(hat) => outlook_for(before).advise_order(hat, before).route
      :buy(offer) => outlook_for(before).offers[offer].route
      else => continue
    }

    expect outlook_for(game).routes == outlook_for(before).routes + [shown]
  }
}
