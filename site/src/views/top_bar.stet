// The title, the date, the till and the page's two dialogs.
import icons { Icon }
import ../art/hat_art { HatPicture }
import ../rules/game { Game }
import ../rules/hats { Hat }
import ../rules/season { season_days, weekday }
import ../state/session
import ./help { Help }
import ./new_season { NewSeason }
import ./tokens { Coins }

pub view TopBar(shop: Game) {
  var shows_help = false
  var is_choosing_season = false

  <header class="top-bar">
    <div class="shop-sign">
      for size in [7, 4, 2] {
        <HatPicture hat={Hat { size, wool: :lambswool }} class="logo"/>
      }
      <h1>"The Shrinking Deck"</h1>
    </div>
    <p class="date" id="date" tabindex="-1">
      <strong>
        {weekday(shop.day)} if shop.phase is not :trading { " evening" }
      </strong>
      <span>"Day {shop.day + 1} of {season_days} · season {shop.season.number}"</span>
    </p>
    <p class="till" role="status">
      <span>"Till "</span>
      <span class="amount" key={shop.till}><Coins amount={shop.till}/></span>
    </p>
    <p class="target"><span>"To beat "</span><strong>"{session.aunts_game.till}"</strong></p>
    <div class="tools">
      <button
        class="icon"
        aria-label="New season"
        data-tip="New season"
        on.click={@is_choosing_season = true}
      >
        <Icon name={icons.rotate_ccw}/>
      </button>
      <button class="icon" aria-label="Rules" data-tip="Rules" on.click={@shows_help = true}>
        <Icon name={icons.circle_question_mark}/>
      </button>
    </div>
  </header>
  if @shows_help { <Help on.close={@shows_help = false}/> }
  if @is_choosing_season { <NewSeason on.close={@is_choosing_season = false}/> }
}
