// Choosing a hat to be knitted to order, with its price and its advice.
import ../art/yarn_art { BallPicture }
import ../rules/advice { Outlook }
import ../rules/game { Game }
import ../rules/hats { Hat, Style, Wool, largest_size }
import ../rules/season { short_date }
import ../rules/yarn { Basket, knitting_nights }
import ../state/thread
import ./advice_slip { AdviceSlip }
import ./hat_card { HatCard }
import ./move_button { MoveButton }
import ./tokens { Coins, signed }

// This is outside the form, which goes each morning, so that the choice lasts until a reload.
var chosen_hat = Hat { size: largest_size, wool: :lambswool }

fn choose(hat: Hat) {
  @chosen_hat = hat
  thread.point_at(:order(hat))
}

pub view OrderForm(shop: Game, outlook: Outlook) {
  live ordered = shop.tonights_order().map(id => shop.deck.cards[id].hat)
  live hat = @ordered else @chosen_hat

  <section
    class="panel order"
    tabindex="-1"
    aria-labelledby="order-title"
    on.pointerenter={thread.point_at(:order(@chosen_hat))}
    on.focusin={thread.point_at(:order(@chosen_hat))}
  >
    <h2 id="order-title">"Knitted to order"</h2>
    if shop.order_refusal(@hat) is some(:too_late) {
      <p class="notice refusal">
        "It's too late to order. A hat takes {knitting_nights} nights, so it would come after the last day."
      </p>
    } else {
      <div class="wares workbench">
        <div class="choices wide">
          <BestOrder shop={shop} outlook={outlook}/>
          <Choices hat={@hat} basket={shop.basket} is_settled={@ordered is not none}/>
        </div>
        <div class="pattern" tabindex="0"><HatCard hat={@hat}/></div>
        <div class="terms wool-{@hat.wool.name}" tabindex="-1">
          <p class="ready">"Ready on {short_date(shop.ready_day())}"</p>
          if @ordered is none {
            <Terms shop={shop} outlook={outlook} hat={@hat}/>
          } else {
            <p class="notice refusal">
              "It's on the needles. The knitter takes only one order each evening."
            </p>
          }
        </div>
      </div>
    }
  </section>
}

view BestOrder(shop: Game, outlook: Outlook) {
  live best = outlook.best_order(shop)

  if @best is some(best) {
    advice = outlook.advise_order(best, shop)
    <button class="best-order" on.click={choose(best)}>
      <strong>"Best order "</strong>
      <span>"{best.description()} for {advice.price}, profit {signed(advice.profit())}"</span>
    </button>
  } else {
    <p class="note best-order">"There's no best order to suggest."</p>
  }
}

view Choices(hat: Hat, basket: Basket, is_settled: Bool) {
  <fieldset disabled={is_settled}>
    <legend>"Size"</legend>
    for size in 1..=largest_size {
      <Choice group="size" label="Size {size}" hat={Hat { ..hat, size }} chosen={hat}>
        "{size}"
      </Choice>
    }
  </fieldset>
  <fieldset class="wools" disabled={is_settled}>
    <legend>"Wool, and the balls in your basket"</legend>
    for wool in Wool.all {
      <Choice group="wool" label={wool.label} hat={Hat { ..hat, wool }} chosen={hat}>
        "{wool.label} "
        <span class="in-basket"><BallPicture wool={wool}/>"{basket.balls(wool)}"</span>
      </Choice>
    }
  </fieldset>
  <fieldset class="styles" disabled={is_settled}>
    <legend>"Style"</legend>
    for style in Style.all {
      <Choice group="style" label={style.label} hat={Hat { ..hat, style }} chosen={hat}>
        {style.label}
      </Choice>
    }
  </fieldset>
}

// A radio button that makes `hat` the chosen one.
view Choice(group: Literal, label: Str, hat: Hat, chosen: Hat, children: view()) {
  <label class="choice">
    <input
      type="radio"
      name={group}
      aria-label={label}
      checked={hat == chosen}
      on.change={choose(hat)}
    />
    children()
  </label>
}

view Terms(shop: Game, outlook: Outlook, hat: Hat) {
  live advice = outlook.advise_order(hat, shop)

  quote = shop.basket.quote(hat)
  refusal = shop.order_refusal(hat)

  <p class="note balls">
    "{quote.used.with_noun("ball", "balls")} from the basket, {quote.bought} bought at {hat.wool.ball_price} each"
  </p>
  <MoveButton
    aria-label="Order the {hat.description()} for {quote.price}"
    disabled={refusal is not none}
    does={:play(:order(hat))}
  >
    "Order for " <Coins amount={quote.price}/>
  </MoveButton>
  if refusal is some(:too_dear) {
    <p class="notice refusal" role="status">"You can't pay: the till has {shop.till}."</p>
  }
  <AdviceSlip advice={@advice} outlook={outlook} till={shop.till}/>
}
