// The game, with the steps that led to it from the start of its week. They're saved as one value,
// so no tab can have the steps of one week or game beside another.
import format { Flat }
import json { Json }
import ./kiln { Kiln }
import ./moves { Move, make_move, make_move_as_seen }
import ./studio { Studio }

// The apprentice is slow, so their step has the kiln as they left it, and they aren't asked again.
pub type Step = made(Move) | packed(Kiln)

// A whole game for each step would soon fill the browser, so Undo plays them again from `start`.
pub data Past { start: Studio, steps: List<Step> }

pub type History {
  pub readonly studio: Studio,
  // Every new game is alike, so without this another tab might not notice one, and keep its Redo.
  restarts: Int = 0,
  past: Past? = none,
  undone: List<Step> = [],
  pub saves_past: Bool = true,
}

// The studio's fields are at the top, so a save from before there were steps is one of these too.
pub data Save { studio: Flat<Studio>, restarts: Int = 0, past: Past? = none }
pub Save is Json { omits_defaults = true }

pub History is StandIn {
  fn stand_in(self) -> Save {
    past = if @saves_past { copy @past } else { none }
    Save { studio: Flat(@studio), restarts: @restarts, past }
  }

  fn from_stand_in(take save: Save) -> History? {
    History { studio: save.studio.value, restarts: save.restarts, past: save.past }
  }
}

pub fn History.new(take studio: Studio) -> History { History { studio } }

pub fn History.can_undo(self) -> Bool { @past is not none }

pub fn History.can_redo(self) -> Bool { not @undone.is_empty() }

// Makes a move that the player chose while looking at `seen`. Returns false if it's refused.
pub fn History.play(edit self, seen: Studio, move: Move) -> Bool {
  var after = copy @studio
  if not make_move_as_seen(edit after, seen, move) { return false }
  if after != @studio {
    @add(if move == :pack_the_rest { :packed(after.kiln) } else { :made(move) })
    @undone.clear()
  }

  true
}

pub fn History.undo(edit self) {
  var past = @past.take() else return
  @undone.push(past.steps.remove(past.steps.size - 1))
  @studio = replay(past.start, past.steps)
  if not past.steps.is_empty() { @past = past }
}

pub fn History.redo(edit self) {
  if @undone.pop() is some(step) { @add(step) }
}

// Returns false, and does nothing, unless this is the game that the player has `seen`.
pub fn History.end_week(edit self, seen: Studio, seed: Int) -> Bool {
  if @studio != seen { return false }
  @past = none
  @undone.clear()
  @studio.end_week(seed)
  true
}

pub fn History.started_over(self) -> History {
  History { studio: Studio(), restarts: @restarts + 1 }
}

// A saved past may have been damaged, or played by other rules. It's dropped unless it leads here.
pub fn History.check_past(edit self) {
  past = @past.take() else return
  reached = replay(past.start, past.steps)
  if past.steps.is_empty() or reached != @studio { return }

  // These two are equal, but might list their pots in different orders.
  @studio = reached
  @past = past
}

fn History.add(edit self, take step: Step) {
  var past = @past.take() else Past { start: @studio, steps: [] }
  @studio = after_step(@studio, step)
  past.steps.push(step)
  @past = past
}

fn replay(start: Studio, steps: [Step]) -> Studio {
  var studio = copy start
  for step in steps { studio = after_step(studio, step) }
  studio
}

fn after_step(take studio: Studio, step: Step) -> Studio {
  match step {
    :made(move) => _ = make_move(edit studio, move)
    :packed(kiln) => studio.repack(kiln)
  }

  studio
}
