// What the player can do, by a button or a key, and what follows from it on the page.
import ../rules/changes { Change }
import ../rules/deck { Slot }
import ../rules/fitting { try_on }
import ../rules/game { Move }
import ../rules/season { SeasonNumber }
import ./focus
import ./misfit
import ./save
import ./session
import ./thread

pub type Action =
  | play(Move)
  | pick_card(Slot)
  | undo
  | take_back(Change)
  | start_season(SeasonNumber)

pub fn perform(chosen: Action) {
  match chosen {
    :play(move) => play(move)
    :pick_card(slot) => pick_card(slot)
    :undo => save.undo()
    :take_back(change) => take_back(change)
    :start_season(number) => start_season(number)
  }
}

// The controls only make moves that are allowed. So a refusal means that the move was made twice,
// or that another tab got there first, and the page already shows why.
fn play(move: Move) {
  misfit.hand_back()
  save.play(move) catch _ { return }
  if move is :open | :close { change_scene() }
}

// Rents out a hat from the hand, or else shows why nobody will take it.
fn pick_card(slot: Slot) {
  hat = session.current.deck.hat_in(slot) else return
  if session.current.taker(hat) is some(customer) {
    play(:rent(slot, customer))
  } else {
    misfit.show(try_on(hat, session.current.queue))
  }
}

fn take_back(change: Change) {
  save.take_back(change)
  thread.keep_to_its_hat(change)
  if session.tonight.is_empty() { focus.move_to_deck() }
}

pub fn start_season(number: SeasonNumber) {
  save.start_season(number)
  change_scene()
}

fn change_scene() {
  misfit.hand_back()
  thread.let_go()
  focus.move_to_date()
}
