// What the claims in game.stet mean by a sound move. These are never run, and are written apart
// from the code that makes the moves, so that one slip can't change both.
part of game

// Which moves are allowed

// The moves that the rules allow. `play` accepts all of these, and no others.
pub spec fn Game.is_legal(self, move: Move) -> Bool {
  match move {
    :rent(slot, customer) => @is_a_fit(slot, customer)
    :rummage => @phase is :trading and @can_rummage()
    :close => @phase is :trading
    :buy(offer) =>
      @phase is :evening and @is_for_sale(offer) and @till >= @today().offers[offer].price()
    :order(hat) => @phase is :evening and @can_order(hat)
    :wash(id) => @phase is :evening and @deck.is_in_pile(id) and @till >= soap_price
    :unravel(id) => @phase is :evening and @deck.is_in_pile(id)
    :open => @phase is :evening
  }
}

spec fn Game.is_a_fit(self, slot: Slot, position: Int) -> Bool {
  hat = @deck.hat_in(slot) else return false
  customer = @queue.get(position) else return false
  @phase is :trading and customer.rental is none and customer.folk.size == hat.size
}

spec fn Game.can_rummage(self) -> Bool {
  @has_a_misfit() and @deck.has_a_card_at(:pile) and @till >= @price_of_rummage()
}

spec fn Game.has_a_misfit(self) -> Bool {
  any card in @deck.cards { card.place is :hand(_) and not @is_wanted(card.hat) }
}

spec fn Game.is_wanted(self, hat: Hat) -> Bool {
  any customer in @queue { customer.wants(hat) }
}

spec fn Customer.wants(self, hat: Hat) -> Bool { @rental is none and @folk.size == hat.size }

spec fn Game.is_for_sale(self, offer: Int) -> Bool {
  0 <= offer < @today().offers.size and not @bought.has(offer)
}

spec fn Game.can_order(self, hat: Hat) -> Bool {
  hat.size >= 1
    and not @has_ordered()
    and @till >= @basket.quote(hat).price
    and @day + knitting_nights <= last_day
}

// Only tonight's order has all of its nights still to go.
spec fn Game.has_ordered(self) -> Bool { @deck.has_a_card_at(:needles(@day + knitting_nights)) }

// Where a hat may go

spec fn Game.has_only_swapped_misfits(self, before: [Card]) -> Bool {
  @deck.cards.size == before.size and every id, was in before {
    now = @deck.cards[id]
    is_kept = not was.is_clean() or (was.place is :hand(_) and @is_wanted(was.hat))
    now.hat == was.hat and (if is_kept { now.place == was.place } else { now.is_clean() })
  }
}

// Coins and yarn

spec fn profit(entry: Entry) -> Int { entry.earned - entry.spent }

// What a legal move adds to the till.
spec fn Game.proceeds_of(self, move: Move) -> Int {
  match move {
    :rent(slot, _) => {
      hat = @deck.hat_in(slot) else return 0
      fee_for(hat, @season.days[@day].party, @deck).total()
    }
    :rummage => -@price_of_rummage()
    :buy(offer) => -@today().offers[offer].price()
    :order(hat) => -@basket.quote(hat).price
    :wash(_) => -soap_price
    :close | :unravel(_) | :open => 0
  }
}

spec fn Game.price_of_rummage(self) -> Int {
  opaque

  is_free = any card in @deck.cards { card.place is :worn and card.hat.style is :deerstalker }
  if is_free { 0 } else { rummage_price }
}

// The balls of this wool that a legal move adds to the basket.
spec fn Game.yarn_from(self, move: Move, wool: Wool) -> Int {
  match move {
    :unravel(id) if @deck.cards[id].hat.wool == wool => @deck.cards[id].hat.size
    :open => @deck.cards.count(card => {
      card.place == :wash(@day + 1) and card.hat.size == 1 and card.hat.wool == wool
    })
    :order(hat) if hat.wool == wool => -min(@basket.balls(wool), hat.size)
    else => 0
  }
}
