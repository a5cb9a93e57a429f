// The hand of five, and what can be done with it while the shop is open.
import ../rules/deck { Slot, slots }
import ../rules/fees { Fee }
import ../rules/game { Game }
import ../rules/route { saved_for }
import ../rules/season { last_day, short_date }
import ../state/plan
import ../state/thread
import ./hat_card { HatCard }
import ./move_button { MoveButton }
import ./tokens { Coins }

pub view Hand(shop: Game) {
  <section class="counter" aria-label="Your hand">
    <ul class="hand">
      for slot in slots {
        <li>
          if shop.deck.id_in(slot) is some(id) { <HandCard shop={shop} slot={slot} id={id}/> }
        </li>
      }
    </ul>
    <Controls shop={shop}/>
  </section>
}

view HandCard(shop: Game, slot: Slot, id: Int) {
  hat = shop.deck.hat_in(slot) else return
  taker = shop.taker(hat)
  fee = shop.fee(hat)
  stops = plan.routes.get(id) else []  // There's none on the first day.
  worth = if taker is none { "Fits nobody" } else { "Rent for {fee.total()}" }

  <MoveButton
    class="plain hand-card"
    class.fits={taker is not none}
    aria-label="Card {slot + 1}: {hat.description()}"
    aria-description="{worth}. {hat.style.trick}"
    data-tip={if taker is none { none } else { breakdown(fee) }}
    on.pointerenter={thread.point_at(:hand(slot))}
    on.focus={thread.point_at(:hand(slot))}
    does={:pick_card(slot)}
  >
    <span class="dealt" key={id}><HatCard hat={hat}/></span>
    if taker is not none and saved_for(stops, shop.day) is some(day) {
      <span class="ribbon">"Save for {short_date(day)}?"</span>
    }
    <span class="offer">
      if taker is none {
        "Fits nobody"
      } else {
        "Rent for " <Coins amount={fee.total()}/>
      }
    </span>
  </MoveButton>
}

view Controls(shop: Game) {
  <div class="controls">
    <p class="hint">{hint(shop)}</p>
    <MoveButton
      data-tip="Swap the hats that fit nobody for others from the pile"
      disabled={not shop.allows(:rummage)}
      does={:play(:rummage)}
    >
      "Rummage " <Coins amount={shop.rummage_cost()}/>
    </MoveButton>
    <MoveButton class.primary={not can_rent(shop)} does={:play(:close)}>
      if shop.day == last_day { "End the season" } else { "Close and wash up" }
    </MoveButton>
  </div>
}

fn can_rent(shop: Game) -> Bool {
  slots.any(slot => shop.deck.hat_in(slot) is some(hat) and shop.taker(hat) is not none)
}

fn hint(shop: Game) -> Text {
  if shop.queue.all(customer => customer.rental is not none) { return "Every head has a hat!" }

  pile = shop.deck.hats_at(:pile)
  fitting = pile.count(hat => shop.taker(hat) is not none)
  prompt = if can_rent(shop) { "Pick a hat to rent it out." } else { "Nothing in your hand fits." }
  if pile.is_empty() { return "{prompt} The pile is empty." }
  "{prompt} The pile has {pile.size.with_noun("hat", "hats")}, and {fitting} would fit."
}

// Spells out a fee that's more than the one on the card.
fn breakdown(fee: Fee) -> Text? {
  if fee.total() == fee.wool { return none }

  var text = "{fee.wool} for the wool"
  if fee.party > 0 { text += " + {fee.party} for the party" }
  if fee.tricks > 0 { text += " + {fee.tricks} for tricks" }
  text
}
