// Undo and Redo. A history is the game, with the steps that led to it from the start of its week.
// They're one value, so no tab can have the steps of one week or game beside another.
part history_proof

import ./kiln { Kiln }
import ./moves { Move, make_move, make_move_as_seen }
import ./studio { Studio }

// The apprentice is slow, so their step has the kiln as they left it, and they aren't asked again.
pub type Step = made(Move) | packed(Kiln)

// A whole game for each step would soon fill the browser, so Undo plays them again from `start`.
pub data Past { start: Studio, steps: List<Step> }

pub type History {
  pub readonly studio: Studio,
  // Every new game is alike, so without this another tab might not notice one, and keep its Redo.
  pub readonly restarts: Int = 0,
  pub readonly past: Past? = none,
  undone: List<Step> = [],
}
  // As a claim on the value itself, this would make the rules of every move part of the saved type.
  claim every pub method {
    if (old self).is_sound() { @is_sound() }
  }

// Whether the past, if there is one, leads to just this game.
pub spec fn History.is_sound(self) -> Bool {
  past = @past else return true
  not past.steps.is_empty() and identical(replayed(past.start, past.steps), some(@studio))
}

pub fn History.new(take studio: Studio) -> History {
  claim not result.can_undo() and not result.can_redo()

  History { studio }
}

pub fn History.can_undo(self) -> Bool { @past is not none }

pub fn History.can_redo(self) -> Bool { not @undone.is_empty() }

// Makes a move that the player chose while looking at `seen`. Returns false if it's refused.
pub fn History.play(edit self, seen: Studio, move: Move) -> Bool {
  claim some((result, @studio)) == outcome(old @studio, seen, move)

  // Undo gives back just the game and the past that there were, so the next takes back the move
  // before this one.
  claim if old @studio == @studio { identical(self, old self) }
  claim if old @studio != @studio and (old self).is_sound() and after_undo(self) is some(back) {
    identical(back.studio, old @studio) and identical(back.past, old @past)
  }

  var after = copy @studio
  if not make_move_as_seen(edit after, seen, move) { return false }
  if @studio != after {
    @undone.clear()
    @add(if move == :pack_the_rest { :packed(after.kiln) } else { :made(move) })
  }

  true
}

pub fn History.undo(edit self) {
  claim if (old self).is_sound() { @is_in_week_of(old self) }

  var past = @past.take() else return
  @undone.push(past.steps.remove(past.steps.size - 1))
  @studio = replay(past.start, past.steps)
  if not past.steps.is_empty() { @past = past }
}

pub fn History.redo(edit self) {
  claim @is_in_week_of(old self)

  if @undone.pop() is some(step) { @add(step) }
}

// Returns false, and does nothing, unless this is the game that the player has `seen`.
pub fn History.end_week(edit self, seen: Studio, seed: Int) -> Bool {
  claim if result { not @can_undo() and not @can_redo() } else { identical(self, old self) }

  if @studio != seen { return false }
  @past = none
  @undone.clear()
  @studio.end_week(seed)
  true
}

pub fn History.started_over(self) -> History {
  claim not result.can_undo() and not result.can_redo()

  History { studio: Studio(), restarts: @restarts + 1 }
}

// A history as a save has it, which isn't sound until `check_past` has been through it.
pub fn History.unchecked(take studio: Studio, restarts: Int, take past: Past?) -> History {
  History { studio, restarts, past }
}

// A saved past may have been damaged, or played by other rules. It's dropped unless it leads here.
pub fn History.check_past(edit self) {
  claim @is_sound() and @studio == old @studio

  past = @past.take() else return
  reached = replay(past.start, past.steps)
  if past.steps.is_empty() or reached != @studio { return }

  // These two are equal, but might list their pots in different orders.
  @studio = reached
  @past = past
}

fn History.add(edit self, take step: Step) {
  claim identical(stepped(old @studio, step), some(@studio))
  claim if (old self).is_sound() { @is_sound() }
  claim if (old self).is_sound() and after_undo(self) is some(back) {
    identical(back.studio, old @studio) and identical(back.past, old @past)
  }

  var past = @past.take() else Past { start: @studio, steps: [] }
  @studio = after_step(@studio, step)
  past.steps.push(step)
  @past = past
}

fn replay(start: Studio, steps: [Step]) -> Studio {
  claim identical(replayed(start, steps), some(result))

  var studio = copy start
  for at, step in steps {
    invariant identical(replayed(start, steps[..at]), some(studio))

    studio = after_step(studio, step)
  }

  studio
}

fn after_step(take studio: Studio, step: Step) -> Studio {
  claim is_same_week(result, old studio)

  match step {
    :made(move) => _ = make_move(edit studio, move)
    :packed(kiln) => studio.repack(kiln)
  }

  studio
}
