// Choosing a season to play.
import widgets/dialog
import ../rules/season { SeasonNumber, most_seasons }
import ../state/player
import ../state/session

pub view NewSeason(on.close) {
  var number: SeasonNumber? = Random.below(most_seasons) + 1
  var has_typed = false
  live is_playing = session.current.phase is not :over

  fn start() {
    player.start_season(@number else return)
    on.close()
  }

  // The field starts with the focus and a number that nobody chose, so a stray Enter would send it.
  fn guard_season(key: KeyEvent) {
    if key.key == "Enter" and @is_playing and not @has_typed { key.prevent_default() }
  }

  <dialog.Dialog aria-label="Start a season" on.close={on.close()}>
    <h2>"Start a season"</h2>
    <form on.submit={start()}>
      <label>
        "Season number"
        <input
          inputmode="numeric"
          aria-label="Season number"
          value={edit @number}
          on.input={@has_typed = true}
          on.keydown={guard_season(event)}
        />
        <small>
          "From 1 to {most_seasons}. A friend who plays the same number gets the same visitors and offers."
        </small>
      </label>
      if @is_playing {
        <p>"This gives up the season that you're playing."</p>
        <p class="note">"To go ahead, choose Start, or type a number and press Enter."</p>
      }
      <footer>
        <button type="button" on.click={on.close()}>"Cancel"</button>
        <button class="primary" disabled={@number is none}>"Start"</button>
      </footer>
    </form>
  </dialog.Dialog>
}
