// The game that's being played, which is saved in the browser after every move.
import storage
import ./rules/diary { Diary }
import ./rules/game { Move }

live saved = storage.slot("shrinking-deck", Diary {})

pub live current = @saved.value.game()

// The controls only offer moves that are allowed. So a refusal means that the move was made twice,
// or that another tab got there first, and the page already shows why.
pub fn play(move: Move) {
  @saved.change(it => it.play(move)) catch _ { return }
}
