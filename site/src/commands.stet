// The keyboard's shortcuts. One that doesn't suit the time of day is refused by the game.
import widgets/shortcuts { Command }
import ./state/player { Action }

pub const all: List<Command<Action>> = [
  Command { id: :pick_card(0), label: "First card", keys: "1" },
  Command { id: :pick_card(1), label: "Second card", keys: "2" },
  Command { id: :pick_card(2), label: "Third card", keys: "3" },
  Command { id: :pick_card(3), label: "Fourth card", keys: "4" },
  Command { id: :pick_card(4), label: "Fifth card", keys: "5" },
  Command { id: :play(:rummage), label: "Rummage", keys: "r" },
  Command { id: :play(:close), label: "Close the shop", keys: "c" },
  Command { id: :play(:open), label: "Open the shop", keys: "o" },
  Command { id: :undo, label: "Undo, in the evening", keys: "u" },
]

var listener = shortcuts.Listener()

pub fn press(key: KeyEvent) {
  // A key that's held down would rent out each new card unseen.
  if key.repeat { return }

  if @listener.press(key, all) is some(chosen) { player.perform(chosen) }
}
