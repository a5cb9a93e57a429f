// What's saved of a game: its season's number and its moves. The game is rebuilt by playing those
// again, so even a save that was edited by hand can't break a rule.
import json { Json }
import ./changes { Change, blocker_of, is_change }
import ./game { Game, Move }
import ./season { Season, SeasonNumber }

pub data Diary { season: SeasonNumber = 1, moves: List<Move> = [], best_takings: Int? = none }
pub Diary is Json

pub fn Diary.game(self) -> Game { @replay().game }

// The number of moves that count. That's all of them, unless the save has one that's refused.
fn Diary.played(self) -> Size { @replay().played }

// This evening's changes, in the order made. There are none by day.
pub fn Diary.tonight(self) -> List<Change> { @replay().tonight }

// The game as it was just before the shop last opened. There's none on the first day.
pub fn Diary.last_night(self) -> Game? {
  opening = try @moves[..@played()].find_last_where(move => move is :open)
  Diary { season: @season, moves: @moves[..opening] }.game()
}

data Replay { game: Game, played: Size, tonight: List<Change> }

// Plays the moves again, and stops at one that's refused.
fn Diary.replay(self) -> Replay {
  // No move is left out unless the rules forbid it, or one before it.
  claim result.played <= @moves.size
  claim if @moves.get(result.played) is some(next) { not result.game.is_legal(next) }

  // Tonight's changes are all the moves since the last one of another kind, in the order made.
  spec first = result.played - result.tonight.size
  claim first == 0 or (first > 0 and not is_change(@moves[first - 1]))
  claim every position, change in result.tonight {
    is_change(change.move) and change.move == @moves[first + position]
  }

  claim result.tonight.is_empty() or result.game.phase is :evening

  var game = Game(Season(@season)), tonight = List<Change>()
  for played, move in @moves {
    game.play(move) catch _ { return Replay { game, played, tonight } }
    if is_change(move) { tonight.push(Change(move, game)) } else { tonight.clear() }
  }

  Replay { game, played: @moves.size, tonight }
}

pub fn Diary.play(edit self, move: Move) {
  // A move is saved after all those that counted, and one that's refused leaves the save alone.
  claim if fails {
    identical(self, old self)
  } else {
    @moves == (old @moves)[..(old self).played()] + [move] and @season == old @season
  }

  // A record is never lost.
  claim if old @best_takings is some(record) { @best_takings is some(best) and best >= record }

  var Replay { game, played, .. } = @replay()
  game.play(move)
  @moves.truncate(played)
  @moves.push(move)
  if game.phase is :over { @best_takings = max(game.till, @best_takings else 0) }
}

pub fn Diary.can_undo(self) -> Bool { not @tonight().is_empty() }

pub fn Diary.undo(edit self) {
  spec played = (old self).played()
  claim identical(self, Diary { ..old self, moves: @moves })
  claim if (old self).can_undo() {
    @moves == (old @moves)[..played - 1]
  } else {
    @moves == old @moves
  }

  // Nobody can see a draw, or the next day of the forecast, and then go back.
  claim every turn, move in (old @moves)[..played] {
    if move is :rent(_, _) | :rummage | :close | :open { @moves.get(turn) == move }
  }

  if @can_undo() { @moves.truncate(@played() - 1) }
}

// Does nothing if a later change needs this one, or if it's no longer among tonight's.
pub fn Diary.take_back(edit self, change: Change) {
  spec before = (old self).replay()
  claim identical(self, Diary { ..old self, moves: @moves })

  // Just that change leaves the save. sound_changes.stet shows what the later ones then do.
  claim if before.tonight.find(change) is some(line) and blocker_of(line, before.tonight) is none {
    turn = before.played - before.tonight.size + line
    @moves.size == before.played - 1
      and @moves[..turn] == (old @moves)[..turn]
      and every gap, later in before.tonight[line + 1..] {
        @moves[turn + gap] == later.move_without(change)
      }
  } else {
    @moves == old @moves
  }

  // Nothing from before this evening can be taken back.
  claim every turn, move in (old @moves)[..before.played] {
    if move is :rent(_, _) | :rummage | :close | :open {
      every earlier in 0..=turn { @moves.get(earlier) == (old @moves)[earlier] }
    }
  }

  Replay { played, tonight, .. } = @replay()
  position = tonight.find(change) else return
  if blocker_of(position, tonight) is not none { return }

  @moves.truncate(played - tonight.size + position)
  @moves += tonight[position + 1..].map(later => later.move_without(change))
}

pub fn Diary.start_season(edit self, number: SeasonNumber) {
  @season = number
  @moves.clear()
}
