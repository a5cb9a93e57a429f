// The whole deck as a table. In the evening, this is where it's tuned.
import fields
import extra/data_table
import ../art/hat_art { HatPicture }
import ../art/yarn_art { BallPicture }
import ../rules/deck { Card, Place }
import ../rules/game { Game, soap_price }
import ../rules/route { Stop }
import ../rules/season { DayNumber, short_date }
import ../state/thread
import ./move_button { MoveButton }
import ./tokens { Coins, SizeTag }
import ./undo_button { UndoButton }

data Row { id: Int, name: Text, size: Int, place: Text }
Row is fields.Fields

fn rows_for(shop: Game) -> List<Row> {
  var rows = List<Row>()
  for id, card in shop.deck.cards {
    if card.place is :gone { continue }
    rows.push(Row { id, name: card.hat.name(), size: card.hat.size, place: place_name(card.place) })
  }

  rows
}

table place_name(place: Place) -> Text {
  :needles(ready_on) => "On the needles, ready {short_date(ready_on)}"
  :pile              => "Pile"
  :hand(_)           => "Hand"
  :aside             => "Set aside"
  :worn              => "Rented out"
  :wash(_)           => "In the wash"
  :gone              => "Gone"
}

// The routes are the latest evening's plan, by card. There are none on the first day.
pub view Stock(shop: Game, routes: List<List<Stop>>) {
  live rows = rows_for(shop)
  live is_evening = shop.phase is :evening
  live plan_title = if @is_evening { "Plan" } else { "Last night's plan" }
  live columns = [
    data_table.column("name", "Hat", cell_class: "wrap"),
    data_table.column("size", "Size", cell_class: "card-top"),
    data_table.column("plan", @plan_title, cell_class: "wrap", has_data: false),
    data_table.column("place", "Where", cell_class: "wrap"),
  ]
  live listing = data_table.table(@rows, row => "{row.id}", @columns, default_sort: "-size")

  // A long list keeps its pager even when it's all on one page, so that it can be split again.
  live is_long = @rows.size > data_table.Query {}.page_size

  <section class="panel stock" id="deck" tabindex="-1" aria-labelledby="stock-title">
    <header>
      <h2 id="stock-title">"Your deck: {@rows.size.with_noun("hat", "hats")}"</h2>
      if @is_evening { <UndoButton class="small">"Undo last change"</UndoButton> }
    </header>
    <p class="note">
      "Hats that fit nobody clog your hand. In the evening, you can wash a clean one to shrink it "
      "on purpose, or unravel it for its yarn."
    </p>
    <data_table.Table
      table={@listing}
      label="Your deck"
      empty="You have no hats. The knitter calls every evening."
    >
      view cell(row, field) {
        card = shop.deck.cards.get(row.id) else return
        <div
          class="stock-cell wool-{card.hat.wool.name}"
          class.size-cell={field == "size"}
          on.pointerenter={thread.point_at(:card(row.id))}
          on.focusin={thread.point_at(:card(row.id))}
        >
          match field {
            "name" => {
              <HatPicture hat={card.hat} class="picture"/>
              <span tabindex="0" data-tip={card.hat.style.trick}>{row.name}</span>
            }
            "size" => <SizeTag size={row.size}/>
            "plan" => <Plan stops={copy routes.get(row.id)} today={shop.day}/>
            else => if @is_evening and card.place is :pile {
              <Chores shop={shop} id={row.id} card={card}/>
            } else {
              <span class="place">{row.place}</span>
            }
          }
        </div>
      }
    </data_table.Table>
    if @is_long or @listing.page_count > 1 { <data_table.Footer table={@listing}/> }
  </section>
}

view Plan(stops: List<Stop>?, today: DayNumber) {
  <span class="plan">
    match stops {
      none => "None yet"
      some([]) => "Not needed"
      some(known) => for stop in known key stop.day {
        <span class="stop" class.due={stop.day == today}>
          "{short_date(stop.day)} {stop.errand()}"
        </span>
      }
    }
  </span>
}

view Chores(shop: Game, id: Int, card: Card) {
  <MoveButton
    class="small"
    aria-label="Wash the {card.hat.description()}"
    disabled={not shop.allows(:wash(id))}
    does={:play(:wash(id))}
  >
    "Wash " <Coins amount={soap_price}/>
  </MoveButton>
  <MoveButton
    class="small ghost"
    aria-label="Unravel the {card.hat.description()}"
    aria-description="Gives {card.hat.size.with_noun("ball", "balls")} of {card.hat.wool.name}"
    does={:play(:unravel(id))}
  >
    "Unravel +{card.hat.size}" <BallPicture wool={card.hat.wool}/>
  </MoveButton>
}
