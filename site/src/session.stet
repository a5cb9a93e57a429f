// The game that's being played, which is saved in the browser after every move.
import storage
import ./rules/advice { Outlook, outlook_for }
import ./rules/deck { Slot }
import ./rules/diary { Diary }
import ./rules/fitting { Fitting, try_on }
import ./rules/game { Move }

live saved = storage.slot("shrinking-deck", Diary {})

pub live current = @saved.value.game()
pub live can_undo = @saved.value.can_undo()
pub live outlook: Outlook? = if @current.phase is :evening { outlook_for(@current) } else { none }

// The hat that a customer is trying on, and is about to hand back.
pub var misfit: Fitting? = none

// The controls only offer moves that are allowed. So a refusal means that the move was made twice,
// or that another tab got there first, and the page already shows why.
pub fn play(move: Move) {
  @misfit = none
  @saved.change(it => it.play(move)) catch _ { return }
}

pub fn undo() { @saved.change(it => it.undo()) }

// Rents out a hat from the hand, or else shows why nobody will take it.
pub fn offer(slot: Slot) {
  hat = @current.deck.hat_in(slot) else return
  if @current.taker(hat) is some(customer) {
    play(:rent(slot, customer))
  } else {
    show_misfit(try_on(hat, @current.queue))
  }
}

action show_misfit(attempt: Fitting?) {
  restart if running

  @misfit = attempt
  await sleep(2.5s)
  @misfit = none
}
