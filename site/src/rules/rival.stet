// Aunt Purl, who plays the same season to set a score to beat. She rents out whatever fits, and
// buys and washes as she's advised to.
import ./advice { outlook_for }
import ./deck { slots }
import ./game { Game, Move }
import ./hats { Style }
import ./season { Season }

pub fn play_season(season: Season) -> Game {
  var game = Game(season)
  while game.phase is not :over {
    game.play(next_move(game)) catch _ { panic("Aunt Purl broke the rules") }
  }

  game
}

pub fn next_move(game: Game) -> Move {
  claim result is not :order(_)

  if game.phase is :evening { return evening_move(game) }
  if next_rental(game) is some(move) { return move }

  is_worth_a_look = game.deck.hats_at(:pile).any(hat => game.taker(hat) is not none)
  if is_worth_a_look and game.allows(:rummage) { :rummage } else { :close }
}

table turn_to_play(style: Style) -> Int {
  :topper => 0
  :beret  => 2
  else    => 1
}

fn next_rental(game: Game) -> Move? {
  choices = slots.filter_map(slot => {
    hat = try game.deck.hat_in(slot)
    some((turn_to_play(hat.style), Move.rent(slot, try game.taker(hat))))
  })

  (_, move) = try choices.min_by(((turn, _)) => turn)
  move
}

fn evening_move(game: Game) -> Move {
  outlook = outlook_for(game)
  for id in outlook.to_wash(game.day) {
    if game.allows(:wash(id)) { return :wash(id) }
  }

  if outlook.best_buy(game) is some(offer) { :buy(offer) } else { :open }
}
