import ./art/hat_art { Stitches }
import ./session
import ./views/hand { Hand }
import ./views/shop_floor { ShopFloor }

view Page() {
  shop = session.current

  <div class="light felt phase-{shop.phase.name}">
    <Stitches/>
    <main class="board">
      <div class="play-area"><ShopFloor shop={shop}/><Hand shop={shop}/></div>
    </main>
  </div>
}
