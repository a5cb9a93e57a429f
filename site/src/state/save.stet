// The save, which is kept in the browser and is the same in every tab. Only this file writes it.
import storage
import ../rules/changes { Change }
import ../rules/diary { Diary }
import ../rules/game { Move }
import ../rules/season { SeasonNumber }

const save_key = "shrinking-deck"

// Older builds saved in :local, and such a game stands in until the next move. It isn't copied
// sooner, since a crash's save may still be on its way back.
live older_save = storage.slot(save_key, Diary {})

// The stand-in is also used if the newer save can't be read, and the older one is never removed. So
// without this, a damaged save would bring back a game that the player had long left behind.
var had_newer_save = Storage.get(:unsent, save_key) is not none
live stand_in = if @had_newer_save { Diary {} } else { @older_save.value }

// The area :unsent is meant for work that a server doesn't have yet. This page has no server, and
// uses it because it outlasts a crash. A killed browser can lose a minute of :local, but :unsent is
// also copied to IndexedDB, and is put back a moment after the page opens.
live saved = storage.slot(save_key, @stand_in, area: :unsent)

internal live diary = @saved.value

// Fails if the rules refuse the move.
internal fn play(move: Move) { @saved.change(it => it.play(move)) }

internal fn undo() { @saved.change(it => it.undo()) }

internal fn take_back(change: Change) { @saved.change(it => it.take_back(change)) }

internal fn start_season(number: SeasonNumber) { @saved.change(it => it.start_season(number)) }
