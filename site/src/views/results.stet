// The end of a season: its takings, and how they compare with Aunt Purl's.
import ../art/folk_art { Figure }
import ../art/hat_art { scale_of }
import ../rules/game { Game, opening_float }
import ../rules/hats { Folk, Hat, Style, Wool }
import ../rules/score { rank, till_by_day }
import ../rules/season { most_seasons }
import ../state/session
import ./move_button { MoveButton }
import ./till_chart { TillChart }
import ./tokens { Coins, signed }

pub view Results(shop: Game) {
  aunt = session.aunts_game
  number = shop.season.number

  <main class="panel results">
    <section class="applause">
      <Parade/>
      <p>"Your season's takings"</p>
      <p class="takings"><Coins amount={shop.till}/></p>
      <h2>{rank(shop.till, aunt.till)}</h2>
      <p class="comparison">
        "Aunt Purl made {aunt.till} from the same season. {margin(shop.till - aunt.till)}"
      </p>
      <div class="choices">
        <MoveButton does={:start_season(number)}>"Replay this season"</MoveButton>
        <MoveButton class="primary" does={:start_season(number % most_seasons + 1)}>
          "Next season"
        </MoveButton>
      </div>
    </section>
    <section class="books">
      <h2>"The till, day by day"</h2>
      <TillChart yours={till_by_day(shop.ledger())} rivals={till_by_day(aunt.ledger())}/>
      <Accounts shop={shop}/>
    </section>
  </main>
}

fn margin(lead: Int) -> Text {
  if lead == 0 { return "It's a tie!" }
  if lead > 0 { "You beat her by {lead}!" } else { "She wins by {-lead}." }
}

expect margin(1) == "You beat her by 1!"
expect margin(0) == "It's a tie!"
expect margin(-1) == "She wins by 1."

view Parade() {
  <div class="parade">
    for folk in Folk.all.reversed() {
      hat = Hat { size: folk.size, wool: Wool.all[folk.size % 3], style: Style.all[folk.size % 5] }
      <Figure
        folk={folk}
        hat={hat}
        class="guest"
        style.width="{21.0 * scale_of(folk.size)}%"
        style.animation-delay="{folk.size * 90}ms"
      />
    }
  </div>
}

view Accounts(shop: Game) {
  ledger = shop.ledger()
  visitors = shop.season.days.sum(day => day.visitors.size)

  <dl class="accounts">
    <dt>"In the till on the first day"</dt><dd>"{opening_float}"</dd>
    <dt>"Rentals, to {ledger.sum(it => it.served)} of {visitors} visitors"</dt>
    <dd>{signed(ledger.sum(it => it.earned))}</dd>
    <dt>"New hats, soap and rummaging"</dt><dd>{signed(-ledger.sum(it => it.spent))}</dd>
    <dt class="total">"Takings"</dt><dd class="total">"{shop.till}"</dd>
    if session.best_takings is some(best) { <dt>"Your best in any season"</dt><dd>"{best}"</dd> }
  </dl>
}
