// The title, the date and the till.
import ../art/hat_art { HatPicture }
import ../rules/game { Game }
import ../rules/hats { Hat }
import ../rules/season { season_days, weekday }
import ./tokens { Coins }

pub view TopBar(shop: Game) {
  <header class="top-bar">
    <div class="shop-sign">
      for size in [7, 4, 2] {
        <HatPicture hat={Hat { size, wool: :lambswool }} class="logo"/>
      }
      <h1>"The Shrinking Deck"</h1>
    </div>
    <p class="date">
      <strong>
        {weekday(shop.day)} if shop.phase is not :trading { " evening" }
      </strong>
      <span>"Day {shop.day + 1} of {season_days} · season {shop.season.number}"</span>
    </p>
    <p class="till" role="status">
      <span>"Till "</span>
      <span class="amount" key={shop.till}><Coins amount={shop.till}/></span>
    </p>
  </header>
}
