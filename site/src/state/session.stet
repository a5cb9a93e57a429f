// The game that's being played.
import ../rules/advice { Outlook, outlook_for }
import ../rules/changes { Change }
import ../rules/deck { Slot }
import ../rules/fitting { Fitting, try_on }
import ../rules/game { Game, Move }
import ../rules/hats { Hat, largest_size }
import ../rules/rival
import ../rules/season { Season, SeasonNumber }
import ../rules/trail { Spotlight, Trail, trail_for }
import ./save

pub live current = save.diary.game()

pub live latest_evening: Game? = match @current.phase {
  :trading => save.diary.last_night()
  :evening => @current
  :over => none
}

pub live best_takings = save.diary.best_takings
pub live can_undo = save.diary.can_undo()
pub live tonight = save.diary.tonight()

// This goes by the season's number, so that Aunt Purl doesn't play again after every move.
live season_number = save.diary.season
pub live aunts_game = rival.play_season(Season(@season_number))

// The advice is worked out in the evening, and its plan for each card stands through the next day.
live latest_outlook = @latest_evening.map(outlook_for)
pub live outlook: Outlook? = if @current.phase is :evening { @latest_outlook } else { none }
pub live routes = @latest_outlook?.routes else []

var pointed_at: Spotlight? = none

// The forecast follows the hat that was last pointed at, or else the best buy.
pub live spotlight: Spotlight? = if trail_of(@pointed_at) is not none {
  @pointed_at
} else {
  @outlook?.best_buy(@current).map(offer => Spotlight.offer(offer))
}

pub live shown_trail = trail_of(@spotlight)

fn trail_of(hat: Spotlight?) -> Trail? { trail_for(try hat, @current, @outlook) }

pub fn point_at(hat: Spotlight) { @pointed_at = hat }

// The hat on the order form.
pub var chosen_hat = Hat { size: largest_size, wool: :lambswool }

pub fn choose(hat: Hat) {
  @chosen_hat = hat
  point_at(:order(hat))
}

// The hat that a customer is trying on, and is about to hand back.
pub var misfit: Fitting? = none

// The controls only offer moves that are allowed. So a refusal means that the move was made twice,
// or that another tab got there first, and the page already shows why.
pub fn play(move: Move) {
  @misfit = none
  save.play(move) catch _ { return }
  if move is :open | :close { change_scene() }
}

pub fn undo() { save.undo() }

pub fn take_back(change: Change) {
  save.take_back(change)

  // Another hat may now have the place in the deck that was pointed at.
  if @pointed_at is some(:card(id)) {
    @pointed_at = change.id_once_taken_back(id).map(moved => Spotlight.card(moved))
  }

  // The list goes with its last line, so the focus moves to the deck, just above it.
  if @tonight.is_empty() { Window.focus("deck") }
}

pub fn start_season(number: SeasonNumber) {
  save.start_season(number)
  change_scene()
}

// The button that was pressed has gone, so the focus moves to the date, just above the new scene.
fn change_scene() {
  (@misfit, @pointed_at) = (none, none)
  Window.focus("date")
}

// Rents out a hat from the hand, or else shows why nobody will take it.
pub fn pick_card(slot: Slot) {
  hat = @current.deck.hat_in(slot) else return
  if @current.taker(hat) is some(customer) {
    play(:rent(slot, customer))
  } else {
    show_misfit(try_on(hat, @current.queue))
  }
}

action show_misfit(attempt: Fitting?) {
  restart if running

  @misfit = attempt
  await sleep(2.5s)
  @misfit = none
}
