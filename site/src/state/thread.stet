// The thread across the forecast. It follows the hat that was last pointed at, or the best buy.
import ../rules/changes { Change }
import ../rules/trail { Spotlight, Trail, trail_for }
import ./plan
import ./session

var pointed_at: Spotlight? = none

pub live spotlight: Spotlight? = if trail_of(@pointed_at) is not none {
  @pointed_at
} else {
  plan.outlook?.best_buy(session.current).map(offer => Spotlight.offer(offer))
}

pub live trail = trail_of(@spotlight)

fn trail_of(hat: Spotlight?) -> Trail? { trail_for(try hat, session.current, plan.outlook) }

pub fn point_at(hat: Spotlight) { @pointed_at = hat }

internal fn let_go() { @pointed_at = none }

// Once a change is taken back, another hat may have the place in the deck that was pointed at.
internal fn keep_to_its_hat(taken_back: Change) {
  if @pointed_at is some(:card(id)) {
    @pointed_at = taken_back.id_once_taken_back(id).map(moved => Spotlight.card(moved))
  }
}
