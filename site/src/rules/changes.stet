// The changes that are made in an evening: purchases, orders, paid washes and unravelings.
import ./game { Game, Move }
import ./hats { Hat }

// Only these moves can be taken back, since the others reveal cards or visitors.
pub fn is_change(move: Move) -> Bool { move is :buy(_) | :order(_) | :wash(_) | :unravel(_) }

// `id` is the hat's position in the deck.
pub data Change { move: Move, id: Int, hat: Hat }

// Describes a change that has just been made to this game.
pub fn Change.new(move: Move, game: Game) -> Change {
  id = match move {
    :wash(picked) | :unravel(picked) => picked
    else => game.deck.cards.size - 1
  }

  Change { move, id, hat: game.deck.cards[id].hat }
}
