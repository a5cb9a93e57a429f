// Where the focus goes when the button that had it has gone.

// The date is just above each new scene.
internal fn move_to_date() { Window.focus("date") }

// The deck is just above "Tonight", which goes with its last line.
internal fn move_to_deck() { Window.focus("deck") }
