// The yarn that the shop has kept, by day and in the evening.
import ../art/yarn_art { BallPicture, BasketPicture }
import ../rules/hats { Wool }
import ../rules/yarn { Basket }

pub view YarnBasket(basket: Basket) {
  <section class="panel basket" aria-labelledby="basket-title">
    <header>
      <h2 id="basket-title">"The yarn basket"</h2>
      <p class="note">
        "Unraveled hats and pom-poms give yarn. The knitter only takes orders in the evening."
      </p>
    </header>
    <BasketPicture basket={basket} class="picture"/>
    <ul>
      for wool in Wool.all {
        <li>
          <BallPicture wool={wool}/>
          <span><strong>"{basket.balls(wool)}"</strong>" {wool.name}"</span>
        </li>
      }
    </ul>
  </section>
}
