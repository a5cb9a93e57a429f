// A season in play. It changes only through `Game.play`, which comes after the types and the
// questions that a game answers, and is followed by the moves. sound_moves.stet defines the words
// that the claims use.
import json { Json }
import random { Rng }
import ./deck { Card, Deck, Slot, hand_size, obeys_the_wash }
import ./fees { Fee, fee_for }
import ./hats { Folk, Hat, Wool }
import ./season { Day, DayNumber, Season, last_day }
import ./yarn { Basket, knitting_nights }

part sound_moves

pub const opening_float = 10
pub const rummage_price = 2
pub const soap_price = 1

pub type Phase = trading | evening | over

pub type Move =
  | rent(slot: Slot, customer: Int)
  | rummage
  | close
  | buy(offer: Int)
  | order(hat: Hat)
  | wash(id: Int)
  | unravel(id: Int)
  | open

pub Move is Json

pub type Refusal = wrong_time | wrong_size | too_dear | not_there | second_order | too_late

pub data Rental { hat: Hat, fee: Int }

pub type Customer { pub readonly folk: Folk, pub readonly rental: Rental? = none }
  // Nobody ever wears a hat that isn't their size.
  claim if @rental is some(rental) { rental.hat.size == @folk.size }

// One day's line in the ledger.
pub data Entry { served: Int = 0, earned: Int = 0, spent: Int = 0 }

pub type Game {
  pub readonly season: Season,
  pub readonly deck: Deck,
  pub readonly basket: Basket = Basket(),
  pub readonly day: DayNumber = 0,
  pub readonly phase: Phase = :trading,
  pub readonly queue: List<Customer> = [],
  pub readonly bought: List<Int> = [],  // The positions of tonight's offers that have gone.
  pub readonly till: Int = opening_float,
  pub readonly entry: Entry = Entry {},
  pub readonly past_entries: List<Entry> = [],
  rng: Rng,
}
  // The shop is never in debt, and the ledger accounts for every coin.
  claim @till >= 0
  claim @till == opening_float + @past_entries.sum(profit) + profit(@entry)
  claim @entry.served == @queue.count(customer => customer.rental is not none)
  claim @phase is not :evening or @day < last_day
  // The customers are just those that were forecast.
  claim @queue.size == @season.days[@day].visitors.size
  claim every position, customer in @queue {
    customer.folk == @season.days[@day].visitors[position]
  }
  // By day, the hand is only short of five if the pile has run out.
  claim if @phase is :trading { @deck.is_dealt() }
  // No hat is out after closing time, or is left in the wash or on the needles once it's due.
  // Nobody has paid for a hat that would come after the season.
  claim every card in @deck.cards {
    match card.place {
      :hand(_) | :aside | :worn => @phase is :trading
      :wash(back_on) => @day < back_on <= @day + card.hat.wool.nights
      :needles(ready_on) => @day < ready_on <= min(@day + knitting_nights, last_day)
      :pile | :gone => true
    }
  }
  claim every method { obeys_the_wash(old @deck.cards, @deck.cards) }

pub fn Game.new(season: Season) -> Game {
  claim identical(result.season, season)
  claim result.day == 0 and result.phase is :trading and result.till == opening_float
  claim result.deck.cards.size == season.stock.size
  claim every id, card in result.deck.cards { card.hat == season.stock[id] and card.is_clean() }
  claim every wool: Wool { result.basket.balls(wool) == 0 }

  var deck = Deck()
  for hat in season.stock { deck.add(hat) }
  var rng = random.stream(season.number, 1)
  deck.deal(edit rng)
  Game { season, deck, queue: queue_for(season.days[0]), rng }
}

pub fn Game.today(self) -> read Day { @season.days[@day] }

pub fn Game.ledger(self) -> List<Entry> { @past_entries + [@entry] }

pub fn Game.fee(self, hat: Hat) -> Fee { fee_for(hat, @today().party, @deck) }

// The first customer who's still waiting for a hat of this size.
pub fn Game.taker(self, hat: Hat) -> Size? {
  claim (result is not none) == @is_wanted(hat)
  claim if result is some(first) {
    first < @queue.size
      and every position in 0..=first { @queue[position].wants(hat) == (position == first) }
  }

  @queue.find_where(customer => customer.rental is none and customer.folk.size == hat.size)
}

fn Game.has_misfit_in(self, slot: Slot) -> Bool {
  @deck.hat_in(slot) is some(hat) and @taker(hat) is none
}

pub fn Game.misfit_count(self) -> Int {
  claim (result != 0) == @has_a_misfit()

  deck.slots.count(slot => @has_misfit_in(slot))
}

pub fn Game.rummage_cost(self) -> Int {
  claim result == @price_of_rummage()

  if @deck.hats_at(:worn).any(hat => hat.style is :deerstalker) { 0 } else { rummage_price }
}

// The day on which a hat would be ready, if it were ordered tonight.
pub fn Game.ready_day(self) -> Size { @day + knitting_nights }

// The card that was ordered tonight, if any. Nothing records that, but an earlier night's order is
// ready sooner, so only tonight's can be on the needles until `ready_day`.
pub fn Game.tonights_order(self) -> Size? {
  claim (result is not none) == @has_ordered()

  @deck.cards.find_where(card => card.place == :needles(@ready_day()))
}

// Why the knitter wouldn't take this order, if she wouldn't.
pub fn Game.order_refusal(self, hat: Hat) -> Refusal? {
  claim (result is none) == @is_legal(:order(hat))

  if @phase is not :evening { return :wrong_time }
  if hat.size == 0 { return :wrong_size }
  if @ready_day() > last_day { return :too_late }
  if @tonights_order() is not none { return :second_order }
  if @basket.quote(hat).price > @till { return :too_dear }
  none
}

pub fn Game.allows(self, move: Move) -> Bool {
  claim result == @is_legal(move)

  var trial = copy self
  trial.play(move) catch _ { return false }
  true
}

pub fn Game.play(edit self, move: Move) {
  // A move is accepted just when the rules allow it, and one that's refused changes nothing.
  claim succeeds == (old self).is_legal(move)
  claim if fails { identical(self, old self) }

  // No move changes who will come or what will be for sale, so a forecast stays true.
  claim identical(@season, old @season)

  // The time, the customers and the stall.
  claim if succeeds { keeps_time(old self, move, self) }
  claim if succeeds { serves_only_by_renting(old self, move, self) }
  claim if succeeds { sells_each_offer_once(old self, move, self) }

  // Where a hat may go.
  claim if succeeds { adds_only_the_hat_asked_for(old self, move, self) }
  claim if succeeds { knits_on_time(old self, self) }
  claim if succeeds { leaves_clean_hats_unless_picked(old self, move, self) }
  claim if succeeds { leaves_the_hand_in_its_slots(old self, move, self) }
  claim if succeeds { washes_on_time(old self, move, self) }
  claim if succeeds { returns_the_washing_clean(old self, self) }

  // Coins and yarn.
  claim if succeeds { @till == old @till + (old self).proceeds_of(move) }
  claim if succeeds { keeps_the_ledger(old self, move, self) }
  claim if succeeds { counts_the_yarn(old self, move, self) }

  match (@phase, move) {
    (:trading, :rent(slot, customer)) => @rent(slot, customer)
    (:trading, :rummage) => @rummage()
    (:trading, :close) => @close()
    (:evening, :buy(offer)) => @buy(offer)
    (:evening, :order(hat)) => @order(hat)
    (:evening, :wash(id)) => @wash(id)
    (:evening, :unravel(id)) => @unravel(id)
    (:evening, :open) => @start_next_day()
    else => fail Refusal.wrong_time
  }
}

fn Game.rent(edit self, slot: Slot, position: Int) {
  hat = @deck.hat_in(slot) else fail Refusal.not_there
  customer = @queue.get(position) else fail Refusal.not_there
  if customer.rental is not none { fail Refusal.not_there }
  if customer.folk.size != hat.size { fail Refusal.wrong_size }

  fee = @fee(hat).total()
  @queue[position] = Customer { folk: customer.folk, rental: Rental { hat, fee } }
  @till += fee
  @entry.earned += fee
  @entry.served += 1
  @deck.wear(slot)
  @deck.deal(edit @rng)
}

// Swaps the hats that fit nobody for others from the pile, as far as the pile goes.
fn Game.rummage(edit self) {
  proved require @phase is :trading
  claim if fails {
    identical(self, old self) and not @can_rummage()
  } else {
    (old self).can_rummage() and @till == old @till - (old self).price_of_rummage()
  }

  claim @has_only_swapped_misfits(old @deck.cards)

  if @misfit_count() == 0 or @deck.hats_at(:pile).is_empty() { fail Refusal.not_there }
  price = @rummage_cost()

  // Only the price can stand in the way now.
  prove @can_rummage() == (price <= @till)
  @pay(price)
  for slot in 0..hand_size {
    invariant @has_only_swapped_misfits(old @deck.cards)

    if @has_misfit_in(slot) and not @deck.hats_at(:pile).is_empty() {
      @deck.set_aside(slot)
      @deck.deal(edit @rng)
    }
  }
}

fn Game.close(edit self) {
  @deck.tidy_up(@day)
  @phase = if @day == last_day { :over } else { :evening }
}

fn Game.buy(edit self, offer: Int) {
  proved require @phase is :evening

  hat = @today().offers.get(offer) else fail Refusal.not_there
  if @bought.has(offer) { fail Refusal.not_there }
  @pay(hat.price())
  @bought.push(offer)
  @deck.add(hat)
}

fn Game.order(edit self, hat: Hat) {
  if @order_refusal(hat) is some(refusal) { fail refusal }
  quote = @basket.quote(hat)
  @pay(quote.price)
  @basket.add(hat.wool, -quote.used)
  @deck.cast_on(hat, @ready_day())
}

fn Game.wash(edit self, id: Int) {
  if not @deck.is_in_pile(id) { fail Refusal.not_there }
  @pay(soap_price)
  @deck.wash(id, @day)
}

fn Game.unravel(edit self, id: Int) {
  if not @deck.is_in_pile(id) { fail Refusal.not_there }
  hat = @deck.cards[id].hat
  @basket.add(hat.wool, hat.size)
  @deck.unravel(id)
}

fn Game.pay(edit self, price: Int) {
  if price > @till { fail Refusal.too_dear }
  @till -= price
  @entry.spent += price
}

fn Game.start_next_day(edit self) {
  proved require @phase is :evening

  @past_entries.push(replace(edit @entry, Entry {}))
  @phase = :trading
  @day += 1
  @bought.clear()
  keep_pom_poms(edit @basket, @deck, @day)
  @deck.fetch_washing(@day)
  @deck.fetch_knitting(@day)
  @deck.deal(edit @rng)
  @queue = queue_for(@season.days[@day])
}

// This has to come before the washing is fetched, after which today's pom-poms look like any
// others.
fn keep_pom_poms(edit basket: Basket, stock: Deck, today: Int) {
  claim every wool: Wool {
    basket.balls(wool) == (old basket).balls(wool) + stock.pom_poms_due(wool, today)
  }

  for wool in Wool.all { basket.add(wool, stock.pom_poms_due(wool, today)) }
}

fn queue_for(day: Day) -> List<Customer> { day.visitors.map(folk => Customer { folk }) }
