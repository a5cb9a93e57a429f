import ./art/hat_art { Stitches }
import ./session
import ./views/hand { Hand }

view Page() {
  shop = session.current

  <div class="light felt phase-{shop.phase.name}">
    <Stitches/>
    <main class="board">
      <div class="play-area"><Hand shop={shop}/></div>
    </main>
  </div>
}
