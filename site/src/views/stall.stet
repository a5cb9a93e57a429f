// The knitter's stall, where each evening's hats are sold, each with its advice.
import icons { Icon }
import ../rules/advice { Advice, Outlook }
import ../rules/game { Game }
import ../state/thread
import ./advice_slip { AdviceSlip }
import ./hat_card { HatCard }
import ./move_button { MoveButton }
import ./tokens { Coins }
import ./undo_button { UndoButton }

pub view Stall(shop: Game, outlook: Outlook) {
  live best_buy = outlook.best_buy(shop)

  <section class="panel stall" aria-labelledby="stall-title">
    <header>
      <div>
        <h2 id="stall-title">"The knitter's stall"</h2>
        <p class="note day-report">
          "You served {shop.entry.served} of {shop.queue.size} today, and took "
          <Coins amount={shop.entry.earned}/>
          "."
        </p>
      </div>
      <UndoButton><Icon name={icons.undo_2}/>"Undo"</UndoButton>
      <MoveButton class="primary" does={:play(:open)}>
        <Icon name={icons.sunrise}/>"Open the shop"
      </MoveButton>
    </header>
    <ul class="wares offers">
      for offer, advice in outlook.offers key offer {
        <Offer
          shop={shop}
          outlook={outlook}
          offer={offer}
          advice={advice}
          is_best={@best_buy == offer}
        />
      }
    </ul>
    <WashReminder count={outlook.to_wash(shop.day).size}/>
    <p class="note">
      "The advice follows each hat as it shrinks, to the visitors in the forecast that your own hats "
      "would miss. It supposes that you draw the hat in time, and doesn't count tricks, or "
      "anyone who comes after the forecast."
    </p>
  </section>
}

view WashReminder(count: Int) {
  if count > 0 {
    <p class="notice reminder">
      "The plan calls for washing {count.with_noun("clean hat", "clean hats")} tonight. "
      <a href="#deck">"See your deck."</a>
    </p>
  }
}

view Offer(shop: Game, outlook: Outlook, offer: Int, advice: Advice, is_best: Bool) {
  hat = advice.hat
  is_sold = shop.bought.has(offer)

  <li
    class="offer wool-{hat.wool.name}"
    tabindex="-1"
    class.sold={is_sold}
    class.lit={thread.spotlight == :offer(offer)}
    on.pointerenter={thread.point_at(:offer(offer))}
    on.focusin={thread.point_at(:offer(offer))}
  >
    if is_best { <span class="rosette">"Best buy"</span> }
    <div class="goods" tabindex="0"><HatCard hat={hat}/></div>
    if is_sold {
      <p class="stamp">"Bought"</p>
    } else {
      <MoveButton
        aria-label="Buy the {hat.description()} for {hat.price()}"
        disabled={not shop.allows(:buy(offer))}
        does={:play(:buy(offer))}
      >
        "Buy for " <Coins amount={hat.price()}/>
      </MoveButton>
      <AdviceSlip advice={advice} outlook={outlook} till={shop.till}/>
    }
  </li>
}
