// Today's customers, standing in the shop at their own heights.
import ../art/folk_art { Figure }
import ../art/hat_art { scale_of }
import ../art/room_art { Room }
import ../rules/game { Customer, Game }
import ../rules/hats { Hat }
import ../state/misfit
import ./tokens { Coins, SizeTag }

// As a percentage of the room's width.
const giant_width = 17.0

pub view ShopFloor(shop: Game) {
  <section class="shop-floor" aria-label="Customers">
    <Room is_party={shop.today().party is not none} class="room"/>
    <ul class="queue" key={shop.day}>
      for position, customer in shop.queue key position {
        trying = if misfit.attempt?.customer == position { misfit.attempt?.hat } else { none }
        <Visitor customer={customer} trying={trying}/>
      }
    </ul>
    <div class="announcement" role="status">
      if misfit.attempt is some(fitting) {
        <p class="complaint">"“{fitting.complaint}”"</p>
      } else if shop.today().party is some(host) {
        <p class="party">"It's the {host.party}: {host.plural} pay double!"</p>
      } else if shop.day == 0 {
        <p class="welcome">"Exact sizes only. And mind: worn hats shrink in the wash!"</p>
      }
    </div>
  </section>
}

view Visitor(customer: Customer, trying: Hat?) {
  folk = customer.folk
  width = giant_width * scale_of(folk.size)

  <li
    class="visitor"
    class.served={customer.rental is not none}
    class.refusing={trying is not none}
    style.flex-basis="{width}%"
  >
    <Figure
      folk={folk}
      hat={customer.rental?.hat else trying}
      class="person"
      style.width="{width}cqw"
    />
    <span class="ticket">
      if customer.rental is some(rental) {
        <span>"paid "</span><Coins amount={rental.fee}/>
      } else {
        <span>"{folk.name} "</span><SizeTag size={folk.size}/>
      }
    </span>
  </li>
}
