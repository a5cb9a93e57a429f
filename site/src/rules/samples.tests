// The hats, games and steps that tests share.
import ./deck { slots }
import ./diary { Diary }
import ./game { Game, Move }
import ./hats { Hat, Wool }
import ./rival
import ./season { Day, Season, SeasonNumber, season_days }

// Each of these names means the same hat in every test.
pub const giant_hat = Hat { size: 7, wool: :merino }
pub const troll_hat = Hat { size: 6, wool: :merino }
pub const fox_hat = Hat { size: 4, wool: :merino }
pub const gnome_hat = Hat { size: 3, wool: :cashmere }
pub const doll_hat = Hat { size: 2, wool: :lambswool }
pub const mouse_hat = Hat { size: 1, wool: :cashmere }

// A game in which nobody comes after the days that are given.
pub fn game_with(stock: [Hat], first_days: [Day]) -> Game {
  var days = List<Day>()
  days.extend(first_days)
  days.grow_by(season_days - days.size, Day { visitors: [] })
  Game(Season { number: 1, stock, days })
}

// The same game, once its shop has closed without renting anything.
pub fn evening_with(stock: [Hat], first_days: [Day]) -> Game {
  var game = game_with(stock, first_days)
  game.play(:close)
  game
}

// The save of a season that's been played this far, by Aunt Purl unless another player is given.
pub fn played_until(
  number: SeasonNumber,
  is_far_enough: fn(Game) -> Bool,
  next_move: fn(Game) -> Move = rival.next_move,
) -> Diary {
  var diary = Diary { season: number }, game = diary.game()
  while not is_far_enough(game) {
    move = next_move(game)
    game.play(move)
    diary.moves.push(move)
  }

  diary
}

// Season 1's first evening, which is also where many of the page's tests start. All four visitors
// were served, so the till has 32, and the basket is empty. The hats on the pile are 1, a size 6
// lambswool; 2, a size 5 merino; 3, a size 5 lambswool; and 4, a size 4 lambswool.
pub fn first_evening() -> Game { first_evening_after([]).game() }

// The save of that evening, once these moves have been made in it.
pub fn first_evening_after(moves: [Move]) -> Diary {
  var diary = played_until(1, game => game.phase is :evening)
  for move in moves { diary.play(move) }
  diary
}

// Goes from one evening to a later one, without renting anything.
pub fn pass_days(edit game: Game, days: Int) {
  for _ in 0..days {
    game.play(:open)
    game.play(:close)
  }
}

// Rents out a hat from the hand, and returns what it added to the till.
pub fn rent_out(edit game: Game, hat: Hat) -> Int {
  before = game.till
  slot = slots.first_where(it => game.deck.hat_in(it) == hat) else panic("it isn't in the hand")
  game.play(:rent(slot, game.taker(hat) else panic("nobody wants it")))
  game.till - before
}

// The balls of lambswool, merino and cashmere in the basket.
pub fn yarn_in(game: Game) -> List<Int> { Wool.all.map(wool => game.basket.balls(wool)) }
