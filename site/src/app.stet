// The Shrinking Deck. The game is in rules/, its state is in state/, and the rest draws it.
import widgets/floating
import widgets/tooltips
import ./art/hat_art { Stitches }
import ./commands
import ./rules/game { Game }
import ./state/plan
import ./state/save
import ./state/session
import ./state/thread
import ./views/forecast { Forecast }
import ./views/hand { Hand }
import ./views/move_button { is_fresh_press }
import ./views/order_form { OrderForm }
import ./views/results { Results }
import ./views/shop_floor { ShopFloor }
import ./views/stall { Stall }
import ./views/stock { Stock }
import ./views/tonight { Tonight }
import ./views/top_bar { TopBar }
import ./views/washing_line { WashingLine }
import ./views/yarn_basket { YarnBasket }

// The second click of a double click never makes a move or takes one back, whatever it lands on.
// views/move_button.stet tells how. A claim about the whole page has to stand in this file.
claim before save.play(_) { is_fresh_press() }
claim before save.undo() { is_fresh_press() }
claim before save.take_back(_) { is_fresh_press() }

view Page() {
  shop = session.current

  <div class="light felt phase-{shop.phase.name}" on.keydown={commands.press(event)}>
    <Stitches/>
    <tooltips.Tooltips placement={floating.Placement { side: :top, align: :center }}/>
    <TopBar shop={shop}/>
    if shop.phase is :over { <Results shop={shop}/> } else { <Board shop={shop}/> }
  </div>
}

view Board(shop: Game) {
  <main class="board">
    <div class="play-area">
      if plan.outlook is some(outlook) {
        <Stall shop={shop} outlook={outlook}/>
        <OrderForm shop={shop} outlook={outlook}/>
      } else {
        <ShopFloor shop={shop}/>
        <Hand shop={shop}/>
      }
    </div>
    <aside class="sidelines">
      <Forecast shop={shop} outlook={plan.outlook} trail={thread.trail}/>
      <WashingLine evening={session.latest_evening} today={shop.day}/>
    </aside>
    <YarnBasket basket={shop.basket}/>
    <Stock shop={shop} routes={plan.routes}/>
    // This comes last, so that a new line doesn't move the buttons that make changes.
    if not session.tonight.is_empty() { <Tonight tonight={session.tonight}/> }
  </main>
}
