// The changes that are made in an evening: purchases, orders, paid washes and unravelings.
import ./game { Game, Move }
import ./hats { Hat }

// Only these moves can be taken back, since the others reveal cards or visitors.
pub fn is_change(move: Move) -> Bool { move is :buy(_) | :order(_) | :wash(_) | :unravel(_) }

pub data Change {
  move: Move,
  id: Int,  // The hat's position in the deck.
  hat: Hat,
  balls_left: Int,  // The balls of the hat's wool that were in the basket just afterward.
}

// Describes a change that has just been made to this game.
pub fn Change.new(move: Move, game: Game) -> Change {
  id = match move {
    :wash(picked) | :unravel(picked) => picked
    else => game.deck.cards.size - 1
  }

  hat = game.deck.cards[id].hat
  Change { move, id, hat, balls_left: game.basket.balls(hat.wool) }
}

// Whether this change would lose its hat, or some of its yarn, if an earlier one were taken back.
pub fn Change.needs(self, earlier: Change) -> Bool {
  match (earlier.move, @move) {
    (:buy(_), :wash(_) | :unravel(_)) => @id == earlier.id
    (:unravel(_), :order(_)) => @hat.wool == earlier.hat.wool and @balls_left < earlier.hat.size
    else => false
  }
}

// The first of the later changes that needs the one at this position, which then has to stay.
pub fn blocker_of(position: Size, tonight: [Change]) -> Change? {
  claim (result is none)
    == every later in tonight[position + 1..] { not later.needs(tonight[position]) }

  tonight[position + 1..].first_where(later => later.needs(tonight[position]))
}

// The move that makes this same change once an earlier one is taken back. If that one added a hat,
// those after it in the deck move up by one.
pub fn Change.move_without(self, earlier: Change) -> Move {
  moves_up = earlier.move is :buy(_) | :order(_) and earlier.id < @id
  match @move {
    :wash(id) if moves_up => :wash(id - 1)
    :unravel(id) if moves_up => :unravel(id - 1)
    else => @move
  }
}
