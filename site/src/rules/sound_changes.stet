// What taking back a change does to the game. These functions are proved, and are never run.
import ./changes { Change, is_change }
import ./deck { Card }
import ./game { Game, Move }
import ./hats { Wool }

// Plays the rest of an evening twice: once after `first`, and once as `Diary.take_back` saves it
// without `first`. Unless a later change needs it, each is still allowed, and the two games end up
// differing by just what `first` did.
pub fn leaves_the_others_in_place(before: Game, first: Move, rest: [Move]) -> ProofOnly<Bool> {
  claim result

  var after = copy before
  taken = make(edit after, first) else return proof_only(true)
  var kept = copy after, without = copy before
  for move in rest {
    invariant kept.phase is :evening and still_stands(taken, kept)
    invariant differs_by(taken, before, after, kept, without)

    spec till = kept.till
    later = make(edit kept, move) else return proof_only(true)

    // A change only needs the purchase of its own hat, or yarn without which it would cost more.
    if later.needs(taken) {
      spec is_dearer = move is :order(hat) and without.basket.quote(hat).price > till - kept.till
      return proof_only(is_dearer or (first is :buy(_) and later.id == before.deck.cards.size))
    }

    without.play(later.move_without(taken)) catch _ { return proof_only(false) }
  }

  proof_only(differs_by(taken, before, after, kept, without))
}

// There's no change if the move is of another kind, or is refused.
fn make(edit game: Game, move: Move) -> Change? {
  if not is_change(move) { return none }
  game.play(move) catch _ { return none }
  Change(move, game)
}

// `without` is `kept`, less the change that turned `before` into `after`.
spec fn differs_by(taken: Change, before: Game, after: Game, kept: Game, without: Game) -> Bool {
  has_its_yarn = every wool: Wool {
    kept.basket.balls(wool) - without.basket.balls(wool)
      == after.basket.balls(wool) - before.basket.balls(wool)
  }

  has_its_offers = every offer: Int {
    without.bought.has(offer) == (kept.bought.has(offer) and taken.move != :buy(offer))
  }

  without.day == kept.day
    and without.phase == kept.phase
    and kept.till - without.till == after.till - before.till
    and has_its_yarn
    and has_its_offers
    and has_its_cards(taken, kept.deck.cards, without.deck.cards)
}

// A new hat has left the deck, or an old one is on the pile as it was. No other hat differs.
spec fn has_its_cards(taken: Change, kept: [Card], without: [Card]) -> Bool {
  if taken.move is :buy(_) | :order(_) {
    without.size == kept.size - 1 and every id, card in without {
      card == kept[if id < taken.id { id } else { id + 1 }]
    }
  } else {
    without.size == kept.size and every id, card in without {
      card == (if id == taken.id { Card { hat: taken.hat, place: :pile } } else { kept[id] })
    }
  }
}

// The game still shows this change, so it can't be made again, and nor can a second order.
spec fn still_stands(change: Change, game: Game) -> Bool {
  card = game.deck.cards.get(change.id) else return false
  match change.move {
    :buy(offer) => game.bought.has(offer)
    :order(_) => card.place == :needles(game.ready_day())
    else => card.place is not :pile
  }
}
