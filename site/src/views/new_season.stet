// Choosing a season to play.
import widgets/dialog
import ../rules/season { SeasonNumber, most_seasons }
import ../session

pub view NewSeason(on.close) {
  var number: SeasonNumber? = Random.below(most_seasons) + 1

  fn start() {
    session.start_season(@number else return)
    on.close()
  }

  <dialog.Dialog aria-label="Start a season" on.close={on.close()}>
    <h2>"Start a season"</h2>
    <form on.submit={start()}>
      <label>
        "Season number"
        <input inputmode="numeric" aria-label="Season number" value={edit @number}/>
        <small>
          "From 1 to {most_seasons}. A friend who plays the same number gets the same visitors and offers."
        </small>
      </label>
      if session.current.phase is not :over {
        <p>"This gives up the season that you're playing."</p>
      }
      <footer>
        <button type="button" on.click={on.close()}>"Cancel"</button>
        <button class="primary" disabled={@number is none}>"Start"</button>
      </footer>
    </form>
  </dialog.Dialog>
}
