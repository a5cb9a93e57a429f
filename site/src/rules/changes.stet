// The changes that are made in an evening: purchases, orders, paid washes and unravelings.
import ./game { Game, Move }
import ./hats { Hat }

// Only these moves can be taken back, since the others reveal cards or visitors.
pub fn is_change(move: Move) -> Bool { move is :buy(_) | :order(_) | :wash(_) | :unravel(_) }

pub data Change {
  move: Move,
  id: Int,  // The hat's position in the deck.
  hat: Hat,
  balls_left: Int,  // The balls of the hat's wool that were in the basket just afterward.
}

// Describes a change that has just been made to this game.
pub fn Change.new(move: Move, game: Game) -> Change {
  id = match move {
    :wash(picked) | :unravel(picked) => picked
    else => game.deck.cards.size - 1
  }

  hat = game.deck.cards[id].hat
  Change { move, id, hat, balls_left: game.basket.balls(hat.wool) }
}

// Whether this change would lose its hat, or some of its yarn, if an earlier one were taken back.
pub fn Change.needs(self, earlier: Change) -> Bool {
  match (earlier.move, @move) {
    (:buy(_), :wash(_) | :unravel(_)) => @id == earlier.id
    (:unravel(_), :order(_)) => @hat.wool == earlier.hat.wool and @balls_left < earlier.hat.size
    else => false
  }
}

// The first of the later changes that needs the one at this position, which then has to stay.
pub fn blocker_of(position: Size, tonight: [Change]) -> Change? {
  claim (result is none)
    == every later in tonight[position + 1..] { not later.needs(tonight[position]) }

  tonight[position + 1..].first_where(later => later.needs(tonight[position]))
}

// Where the hat at this position in the deck will be, once this change is taken back. A hat that
// the change added has gone, and those after it move up by one.
pub fn Change.id_once_taken_back(self, id: Int) -> Int? {
  if @move is not :buy(_) | :order(_) or id < @id { return id }
  if id == @id { none } else { id - 1 }
}

// The move that makes this same change, to the same hat, once an earlier one is taken back.
pub fn Change.move_without(self, earlier: Change) -> Move {
  match (@move, earlier.id_once_taken_back(@id)) {
    (:wash(_), some(id)) => :wash(id)
    (:unravel(_), some(id)) => :unravel(id)
    else => @move
  }
}
