// The game that's being played, as it's rebuilt from the save.
import ../rules/game { Game }
import ../rules/rival
import ../rules/season { Season }
import ./save

pub live current = save.diary.game()

pub live latest_evening: Game? = match @current.phase {
  :trading => save.diary.last_night()
  :evening => @current
  :over => none
}

pub live best_takings = save.diary.best_takings
pub live tonight = save.diary.tonight()

// Asking the diary would play the whole season again.
pub live can_undo = not @tonight.is_empty()

// This goes by the season's number, so that Aunt Purl doesn't play again after every move.
live season_number = save.diary.season
pub live aunts_game = rival.play_season(Season(@season_number))
