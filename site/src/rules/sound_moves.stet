// What the claims in game.stet mean by a sound move. These are never run, and are written apart
// from the code that makes the moves, so that one slip can't change both.
part of game

// Which moves are allowed

// The moves that the rules allow. `play` accepts all of these, and no others.
pub spec fn Game.is_legal(self, move: Move) -> Bool {
  match move {
    :rent(slot, customer) => @is_a_fit(slot, customer)
    :rummage => @phase is :trading and @can_rummage()
    :close => @phase is :trading
    :buy(offer) =>
      @phase is :evening and @is_for_sale(offer) and @till >= @today().offers[offer].price()
    :order(hat) => @phase is :evening and @can_order(hat)
    :wash(id) => @phase is :evening and @deck.is_in_pile(id) and @till >= soap_price
    :unravel(id) => @phase is :evening and @deck.is_in_pile(id)
    :open => @phase is :evening
  }
}

// A waiting customer takes any hat of their size, and no other.
spec fn Game.is_a_fit(self, slot: Slot, position: Int) -> Bool {
  hat = @deck.hat_in(slot) else return false
  customer = @queue.get(position) else return false
  @phase is :trading and customer.rental is none and customer.folk.size == hat.size
}

spec fn Game.can_rummage(self) -> Bool {
  @has_a_misfit() and @deck.has_a_card_at(:pile) and @till >= @price_of_rummage()
}

spec fn Game.has_a_misfit(self) -> Bool {
  any card in @deck.cards { card.place is :hand(_) and not @is_wanted(card.hat) }
}

spec fn Game.is_wanted(self, hat: Hat) -> Bool {
  any customer in @queue { customer.wants(hat) }
}

spec fn Customer.wants(self, hat: Hat) -> Bool { @rental is none and @folk.size == hat.size }

spec fn Game.is_for_sale(self, offer: Int) -> Bool {
  0 <= offer < @today().offers.size and not @bought.has(offer)
}

spec fn Game.can_order(self, hat: Hat) -> Bool {
  hat.size >= 1
    and not @has_ordered()
    and @till >= @basket.quote(hat).price
    and @day + knitting_nights <= last_day
}

// Only tonight's order has all of its nights still to go.
spec fn Game.has_ordered(self) -> Bool { @deck.has_a_card_at(:needles(@day + knitting_nights)) }

// The time, the customers and the stall

// Only closing and opening change the time of day, and only the last closing ends the season.
spec fn keeps_time(before: Game, move: Move, after: Game) -> Bool {
  phase = match move {
    :close => if after.day == last_day { Phase.over } else { Phase.evening }
    :open => Phase.trading
    else => before.phase
  }

  after.phase == phase and after.day == before.day + (if move is :open { 1 } else { 0 })
}

// A customer has a hat only by renting it, so nobody pays twice.
spec fn serves_only_by_renting(before: Game, move: Move, after: Game) -> Bool {
  every position, customer in after.queue {
    match move {
      :open => customer.rental is none
      :rent(slot, served) if served == position => customer.rental is some(rental)
        and rental.hat == before.deck.hat_in(slot)
        and rental.fee == after.till - before.till
      else => customer == before.queue[position]
    }
  }
}

// Each offer can be bought once, on its own night.
spec fn sells_each_offer_once(before: Game, move: Move, after: Game) -> Bool {
  match move {
    :buy(offer) => after.bought == before.bought + [offer]
    :open => after.bought.is_empty()
    else => after.bought == before.bought
  }
}

// Where a hat may go

// Only a purchase or an order adds to the deck, and it adds just the hat that was asked for.
spec fn adds_only_the_hat_asked_for(before: Game, move: Move, after: Game) -> Bool {
  (was, now) = (before.deck.cards, after.deck.cards)
  match move {
    :buy(offer) => now == was + [Card { hat: before.today().offers[offer], place: :pile }]
    :order(hat) => now == was + [Card { hat, place: :needles(after.day + knitting_nights) }]
    else => now.size == was.size
  }
}

// An ordered hat stays on the needles until the morning that it's ready, and is then clean.
spec fn knits_on_time(before: Game, after: Game) -> Bool {
  every id, card in before.deck.cards {
    now = after.deck.cards[id]
    if card.place is :needles(ready_on) {
      now.hat == card.hat
        and (if after.day < ready_on { now.place == card.place } else { now.is_clean() })
    }
  }
}

// A clean hat stays clean, and stays in the deck, unless the player picks that very hat.
spec fn leaves_clean_hats_unless_picked(before: Game, move: Move, after: Game) -> Bool {
  every id, card in before.deck.cards {
    now = after.deck.cards[id]
    if card.is_clean() {
      match move {
        :rent(slot, _) if card.place == :hand(slot) => now.place is :worn
        :wash(picked) if picked == id => now.place == :wash(after.day + card.hat.wool.nights)
        :unravel(picked) if picked == id => now.place is :gone
        else => now.is_clean()
      }
    }
  }
}

// Until closing time, a hat stays in its slot unless it's rented, or fits nobody in a rummage.
spec fn leaves_the_hand_in_its_slots(before: Game, move: Move, after: Game) -> Bool {
  every id, card in before.deck.cards {
    if card.place is :hand(slot) and after.deck.cards[id].place != card.place {
      match move {
        :rent(picked, _) => picked == slot
        :rummage => not after.is_wanted(card.hat)
        else => move is :close
      }
    }
  }
}

// A worn hat goes in the wash at closing time, and comes out on the morning that it's due.
spec fn washes_on_time(before: Game, move: Move, after: Game) -> Bool {
  every id, card in before.deck.cards {
    now = after.deck.cards[id].place
    match card.place {
      :worn if move is :close => now == :wash(after.day + card.hat.wool.nights)
      :worn => now is :worn
      :wash(back_on) if move is :open and back_on <= after.day => now is not :wash(_)
      :wash(_) => now == card.place
      else => true
    }
  }
}

// A hat comes out of the wash clean, and only a pom-pom is thrown away.
spec fn returns_the_washing_clean(before: Game, after: Game) -> Bool {
  every id, card in before.deck.cards {
    now = after.deck.cards[id]
    if card.place is :wash(_) and now.place is not :wash(_) { now.is_clean() == (now.hat.size > 0) }
  }
}

spec fn Game.has_only_swapped_misfits(self, before: [Card]) -> Bool {
  @deck.cards.size == before.size and every id, was in before {
    now = @deck.cards[id]
    is_kept = not was.is_clean() or (was.place is :hand(_) and @is_wanted(was.hat))
    now.hat == was.hat and (if is_kept { now.place == was.place } else { now.is_clean() })
  }
}

// Coins and yarn

spec fn profit(entry: Entry) -> Int { entry.earned - entry.spent }

// What a legal move adds to the till.
spec fn Game.proceeds_of(self, move: Move) -> Int {
  match move {
    :rent(slot, _) => {
      hat = @deck.hat_in(slot) else return 0
      fee_for(hat, @season.days[@day].party, @deck).total()
    }
    :rummage => -@price_of_rummage()
    :buy(offer) => -@today().offers[offer].price()
    :order(hat) => -@basket.quote(hat).price
    :wash(_) => -soap_price
    :close | :unravel(_) | :open => 0
  }
}

spec fn Game.price_of_rummage(self) -> Int {
  opaque

  is_free = any card in @deck.cards { card.place is :worn and card.hat.style is :deerstalker }
  if is_free { 0 } else { rummage_price }
}

// What the till gains or loses goes in the right column of today's entry.
spec fn keeps_the_ledger(before: Game, move: Move, after: Game) -> Bool {
  if move is :open {
    after.past_entries == before.past_entries + [before.entry] and after.entry == Entry {}
  } else {
    after.past_entries == before.past_entries
      and after.entry.earned == before.entry.earned + max(after.till - before.till, 0)
      and after.entry.spent == before.entry.spent + max(before.till - after.till, 0)
  }
}

// Each count of yarn changes by just what the move gave or took.
spec fn counts_the_yarn(before: Game, move: Move, after: Game) -> Bool {
  every wool: Wool {
    after.basket.balls(wool) == before.basket.balls(wool) + before.yarn_from(move, wool)
  }
}

// The balls of this wool that a legal move adds to the basket.
spec fn Game.yarn_from(self, move: Move, wool: Wool) -> Int {
  match move {
    :unravel(id) if @deck.cards[id].hat.wool == wool => @deck.cards[id].hat.size
    :open => @deck.cards.count(card => {
      card.place == :wash(@day + 1) and card.hat.size == 1 and card.hat.wool == wool
    })
    :order(hat) if hat.wool == wool => -min(@basket.balls(wool), hat.size)
    else => 0
  }
}
