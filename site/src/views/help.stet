// The rules, for the player.
import widgets/dialog
import widgets/shortcuts
import ../art/hat_art { HatPicture }
import ../commands
import ../rules/game { rummage_price, soap_price }
import ../rules/hats { Folk, Hat, Style, Wool }
import ../rules/season { forecast_days, season_days }
import ../rules/yarn { knitting_nights, knitting_price }
import ./tokens { Coins, SizeTag }

pub view Help(on.close) {
  <dialog.Dialog class="help" aria-label="How to play" on.close={on.close()}>
    <h2 tabindex="-1" autofocus>"How to play"</h2>
    <p>
      "You have {season_days} days to fill the till of a hat rental shop. Customers take their "
      "exact size, and every wash makes a hat one size smaller."
    </p>
    <Ladder/>
    <h3>"By day"</h3>
    <ul>
      <li>"Pick a card to rent it to a customer of its size. You draw another in its place."</li>
      <li>"Guests at a party pay the wool's fee twice. A hat's trick is added on top."</li>
      <li>
        "For " <Coins amount={rummage_price}/>
        ", a rummage sets aside the hats that fit nobody and draws others, as far as the pile goes."
      </li>
      <li>
        "You don't have to serve everyone. A hat may be worth more later at the size it is now."
      </li>
    </ul>
    <h3>"In the wash"</h3>
    <p>"Worn hats are washed at closing time, and shuffled back when they've shrunk."</p>
    <ul>
      for wool in Wool.all {
        <li>
          <strong class="wool wool-{wool.name}">{wool.label}</strong>
          " takes {wool.nights.with_noun("night", "nights")}, and rents for "
          <Coins amount={wool.fee}/>"."
        </li>
      }
      <li>"A mouse's hat comes out as a pom-pom, and leaves your deck."</li>
    </ul>
    <h3>"In the evening"</h3>
    <ul>
      <li>"Buy hats against the forecast, which is exact and looks {forecast_days} days ahead."</li>
      <li>
        "Wash a clean hat for " <Coins amount={soap_price}/> ", or unravel it to thin your deck."
      </li>
      <li>
        "“Tonight”, under your deck, lists this evening's changes, and you can take back any one "
        "for free, unless a later one needs its hat or its yarn."
      </li>
      <li>
        "Aunt Purl sets the score to beat. She never saves a hat, unravels or orders one, or buys "
        "for a trick."
      </li>
    </ul>
    <YarnRules/>
    <details><summary>"Keys"</summary><shortcuts.Sheet commands={commands.all}/></details>
    <button class="primary" on.click={on.close()}>"Back to the shop"</button>
  </dialog.Dialog>
}

view YarnRules() {
  ball_prices = Wool.all.map(wool => "{wool.name} {wool.ball_price}").join(", ")
  markups = Style.all.map(style => "{style.label} {style.markup}").join(", ")

  <h3>"Yarn and orders"</h3>
  <ul class="yarn-rules">
    <li>
      "Unraveling a hat gives as many balls of its wool as its size, and a pom-pom gives one. Yarn "
      "can't be sold, and adds nothing to your takings."
    </li>
    <li>
      "Once each evening, you can order a hat of any size, wool and style. It needs as many balls "
      "of its wool as its size, and takes them from your basket as far as they go."
    </li>
    <li>
      "You pay " <Coins amount={knitting_price}/>
      " at once, plus each missing ball ({ball_prices}), plus the style ({markups})."
    </li>
    <li>
      "It's on the needles for {knitting_nights} nights, and can't be drawn, washed or unraveled. "
      "Ordered on Monday, it joins the pile before Wednesday's hand is dealt. You can't order a "
      "hat that would come after the last day."
    </li>
    <li>
      "The best order is the most profitable bobble hat that leaves enough for the plan's soap, "
      "counting your yarn as free. Undo takes back an order or an unraveling, yarn and all."
    </li>
  </ul>
}

view Ladder() {
  <div class="ladder">
    for folk in Folk.all.reversed() {
      <div>
        <HatPicture hat={Hat { size: folk.size, wool: :lambswool }}/>
        <SizeTag size={folk.size}/>
        {folk.name}
      </div>
    }
  </div>
}
