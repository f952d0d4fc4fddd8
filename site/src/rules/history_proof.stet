// What the claims in history.stet are stated with, and the proof that Redo takes back Undo.
part of history

// Whether this is the same week of the same game, with all that was settled before it.
spec fn History.is_in_week_of(self, other: History) -> Bool {
  @restarts == other.restarts and is_same_week(@studio, other.studio)
}

spec fn is_same_week(a: Studio, b: Studio) -> Bool {
  a.week.number == b.week.number and identical(a.books, b.books) and identical(a.trust, b.trust)
}

// The game that `replay` gives, as a recursion, which proofs go through a step at a time.
spec fn replayed(start: Studio, steps: [Step]) -> Studio? {
  claim if result is some(reached) { is_same_week(reached, start) }

  last = steps.last() else return start
  stepped(try replayed(start, steps[..steps.size - 1]), last)
}

// Claims make their calls through these four. To a proof, each is none if its call panics.
fn stepped(studio: Studio, step: Step) -> Studio? { after_step(studio, step) }

fn outcome(studio: Studio, seen: Studio, move: Move) -> (Bool, Studio)? {
  var after = copy studio
  is_made = make_move_as_seen(edit after, seen, move)
  (is_made, after)
}

fn after_undo(history: History) -> History? {
  var after = copy history
  after.undo()
  after
}

fn after_redo(history: History) -> History? {
  var after = copy history
  after.redo()
  after
}

pub proof fn redo_takes_back_undo(history: History) {
  require history.is_sound() and history.can_undo()
  claim if after_undo(history) is some(undone) and after_redo(undone) is some(redone) {
    identical(redone, history)
  }
}
