// The hats that the shop owns, and their round from the pile to the hand, a head and the wash.
import random { Rng }
import ./hats { Hat, Wool }

pub const hand_size = 5
pub const slots: List<Slot> = [0, 1, 2, 3, 4]

pub type Slot = Int where 0 <= it < hand_size

pub type Place =
  | needles(ready_on: Int)
  | pile
  | hand(Slot)
  | aside
  | worn
  | wash(back_on: Int)
  | gone

pub data Card { hat: Hat, place: Place }

// A card is known by its position in `cards`, so one that leaves the deck stays there as `:gone`.
pub type Deck { pub readonly cards: List<Card> = [] }
  claim every card in @cards { card.hat.size > 0 or card.place is :gone }
  // Each of the hand's five slots holds one card at most.
  claim every i in 0..@cards.size {
    every j in 0..@cards.size {
      if @cards[i].place is :hand(_) and i != j { @cards[i].place != @cards[j].place }
    }
  }
  claim every method { obeys_the_wash(old @cards, @cards) }

// The game's central rule, as a comparison of the cards before and after any change.
pub spec fn obeys_the_wash(before: [Card], after: [Card]) -> Bool {
  before.size <= after.size and every id in 0..before.size { may_become(before[id], after[id]) }
}

spec fn may_become(before: Card, after: Card) -> Bool {
  has_left_wash = before.place is :wash(_) and after.place is not :wash(_)

  after.hat.size == before.hat.size - (if has_left_wash { 1 } else { 0 })
    and after.hat.wool == before.hat.wool
    and after.hat.style == before.hat.style
    and (before.place is not :worn or after.place is :worn | :wash(_))
    and (before.place is not :gone or after.place is :gone)
    and (after.place is not :needles(_) or after.place == before.place)
}

pub spec fn Card.is_clean(self) -> Bool { @place is :pile | :hand(_) | :aside }

pub spec fn Deck.has_a_card_at(self, place: Place) -> Bool {
  any card in @cards { card.place == place }
}

pub spec fn Deck.is_dealt(self) -> Bool {
  not @has_a_card_at(:pile) or every slot: Slot { @has_a_card_at(:hand(slot)) }
}

pub fn Deck.new() -> Deck { Deck {} }

pub fn Deck.id_in(self, slot: Slot) -> Size? {
  @cards.find_where(card => card.place == :hand(slot))
}

pub fn Deck.hat_in(self, slot: Slot) -> Hat? {
  claim (result is not none) == @has_a_card_at(:hand(slot))
  claim every card in @cards {
    if card.place == :hand(slot) { result == card.hat }
  }

  @cards[try @id_in(slot)].hat
}

pub fn Deck.hats_at(self, place: Place) -> List<Hat> {
  claim result.is_empty() == not @has_a_card_at(place)

  @cards.filter(card => card.place == place).map(card => card.hat)
}

pub fn Deck.count_in_wash(self) -> Size { @cards.count(card => card.place is :wash(_)) }

// How many hats of this wool `fetch_washing` is about to shrink to nothing.
pub fn Deck.pom_poms_due(self, wool: Wool, today: Int) -> Size {
  @cards.count(card => card.place == :wash(today) and card.hat.size == 1 and card.hat.wool == wool)
}

pub fn Deck.is_in_pile(self, id: Int) -> Bool {
  0 <= id < @cards.size and @cards[id].place is :pile
}

pub fn Deck.add(edit self, hat: Hat) {
  require hat.size > 0

  @cards.push(Card { hat, place: :pile })
}

// Adds a hat that's still being knitted.
pub fn Deck.cast_on(edit self, hat: Hat, ready_on: Int) {
  require hat.size > 0

  @cards.push(Card { hat, place: :needles(ready_on) })
}

// Puts the hats that are ready on the pile.
pub fn Deck.fetch_knitting(edit self, today: Int) {
  claim every id, card in old @cards {
    is_ready = card.place is :needles(ready_on) and ready_on <= today
    @cards[id] == (if is_ready { Card { hat: card.hat, place: :pile } } else { card })
  }

  for edit card in @cards {
    if card.place is :needles(ready_on) and ready_on <= today { card.place = :pile }
  }
}

// Fills the hand's empty slots. Drawing at random comes to the same as shuffling the pile first.
pub fn Deck.deal(edit self, edit rng: Rng) {
  claim @is_dealt()
  claim every id, card in old @cards {
    is_drawn = card.place is :pile and @cards[id].place is :hand(_)
    @cards[id].hat == card.hat and (is_drawn or @cards[id].place == card.place)
  }

  for slot in 0..hand_size {
    invariant if @has_a_card_at(:pile) {
      every filled: Slot { filled >= slot or @has_a_card_at(:hand(filled)) }
    }

    if @id_in(slot) is none and @pick_from_pile(edit rng) is some(id) {
      @cards[id].place = :hand(slot)
    }
  }
}

fn Deck.pick_from_pile(self, edit rng: Rng) -> Size? {
  claim if result is some(id) { @is_in_pile(id) } else { not @has_a_card_at(:pile) }

  var ids = List<Size>()
  for id, card in @cards {
    if card.place is :pile { ids.push(id) }
  }

  if ids.is_empty() { none } else { ids[rng.below(ids.size)] }
}

pub fn Deck.wear(edit self, slot: Slot) {
  if @id_in(slot) is some(id) { @cards[id].place = :worn }
}

pub fn Deck.set_aside(edit self, slot: Slot) {
  if @id_in(slot) is some(id) { @cards[id].place = :aside }
}

// Washes a hat that nobody has worn, to shrink it on purpose.
pub fn Deck.wash(edit self, id: Int, today: Int) {
  require @is_in_pile(id)
  claim @cards[id].place == :wash(today + @cards[id].hat.wool.nights)

  @cards[id].place = :wash(today + @cards[id].hat.wool.nights)
}

pub fn Deck.unravel(edit self, id: Int) {
  require @is_in_pile(id)

  @cards[id].place = :gone
}

// At closing time, the worn hats go in the wash and the clean ones go back on the pile.
pub fn Deck.tidy_up(edit self, today: Int) {
  claim every id, card in old @cards {
    match card.place {
      :worn => @cards[id].place == :wash(today + card.hat.wool.nights)
      :pile | :hand(_) | :aside => @cards[id].place is :pile
      :needles(_) | :wash(_) | :gone => @cards[id].place == card.place
    }
  }

  for edit card in @cards {
    match card.place {
      :worn => card.place = :wash(today + card.hat.wool.nights)
      :hand(_) | :aside => card.place = :pile
      else => {}
    }
  }
}

// Takes out the hats that are due back. This is the only place where a size changes.
pub fn Deck.fetch_washing(edit self, today: Int) {
  claim every id, card in old @cards {
    is_due = card.place is :wash(back_on) and back_on <= today
    home = if card.hat.size == 1 { Place.gone } else { Place.pile }
    if is_due { @cards[id].place == home } else { @cards[id] == card }
  }

  for edit card in @cards {
    if card.place is :wash(back_on) and back_on <= today {
      card.hat.size -= 1
      card.place = if card.hat.size == 0 { :gone } else { :pile }
    }
  }
}
