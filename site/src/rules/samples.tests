// Small seasons, written by hand, for the tests of the rules.
import ./deck { slots }
import ./diary { Diary }
import ./game { Game, Move }
import ./hats { Hat, Wool }
import ./rival
import ./season { Day, Season, SeasonNumber, season_days }

// A game in which nobody comes after the days that are given.
pub fn game_with(stock: [Hat], first_days: [Day]) -> Game {
  var days = List<Day>()
  days.extend(first_days)
  days.grow_by(season_days - days.size, Day { visitors: [] })
  Game(Season { number: 1, stock, days })
}

// Rents out a hat from the hand, and returns what it added to the till.
pub fn rent_out(edit game: Game, hat: Hat) -> Int {
  before = game.till
  slot = slots.first_where(it => game.deck.hat_in(it) == hat) else panic("it isn't in the hand")
  game.play(:rent(slot, game.taker(hat) else panic("nobody wants it")))
  game.till - before
}

// The balls of lambswool, merino and cashmere in the basket.
pub fn yarn_in(game: Game) -> List<Int> { Wool.all.map(wool => game.basket.balls(wool)) }

// Season 1, once Aunt Purl has played its first day. The till has 32, and the basket is empty.
pub fn monday_evening() -> Game {
  var game = Game(Season(1))
  while game.phase is :trading { game.play(rival.next_move(game)) }
  game
}

// The save of a season that's been played this far, by Aunt Purl unless another player is given.
pub fn played_until(
  number: SeasonNumber,
  is_far_enough: fn(Game) -> Bool,
  next_move: fn(Game) -> Move = rival.next_move,
) -> Diary {
  var diary = Diary { season: number }, game = diary.game()
  while not is_far_enough(game) {
    move = next_move(game)
    game.play(move)
    diary.moves.push(move)
  }

  diary
}
