// This evening's changes, each with a button to take it back.
import ../rules/changes { Change, blocker_of }
import ../rules/game { Move }
import ./move_button { MoveButton }

pub view Tonight(tonight: List<Change>) {
  <section class="panel tonight" tabindex="-1" aria-labelledby="tonight-title">
    <h2 id="tonight-title">"Tonight"</h2>
    <ol>
      // A button goes with its line, so a key that's held down can't go on to press the next.
      for position, change in tonight key change.move {
        <Line change={change} blocker={blocker_of(position, tonight)}/>
      }
    </ol>
  </section>
}

view Line(change: Change, blocker: Change?) {
  deed = "{verb_for(change.move)} the {change.hat.description()}"
  reason = blocker.map(later => reason_to_stay(later.move))

  <li>
    <div>
      <p class="deed">{deed}</p>
      if reason is some(text) { <p class="note">{text}</p> }
    </div>
    <MoveButton
      class="take-back"
      aria-label="Take back: {deed}"
      aria-description={reason}
      disabled={blocker is not none}
      does={:take_back(change)}
    >
      "Take back"
    </MoveButton>
  </li>
}

table verb_for(change: Move) -> Text {
  :buy(_)   => "Bought"
  :order(_) => "Ordered"
  :wash(_)  => "Washed"
  else      => "Unraveled"
}

table reason_to_stay(blocker: Move) -> Text {
  :order(_) => "Your order needs this yarn. Take back the order first."
  :wash(_)  => "You've washed this hat. Take back the wash first."
  else      => "You've unraveled this hat. Take back the unraveling first."
}
