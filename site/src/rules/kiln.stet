// The kiln, and where each pot stands in it. Only this file can place a pot.
part kiln_proof

import json { Json }
import ./equipment { Chamber, Shelving }
import ./pots { Form }

// Ten meters is far outside any kiln, and keeps a squared distance from overflowing.
pub type Coordinate = Int where -10_000 <= it <= 10_000

// Shelves count up from 0. The firebox is at x = 0, and the back wall is at y = 0.
pub data Spot { shelf: Int, x: Coordinate, y: Coordinate }
pub data Placed { form: Form, spot: Spot }
pub type Misfit = off_shelf | overlaps | too_tall

pub type Kiln {
  pub readonly chamber: Chamber,
  pub readonly shelving: Shelving,
  pub readonly load: Map<Int, Placed>,
}
  // Every footprint is wholly on a shelf, no two overlap, and the stack fits under the roof.
  claim every _, placed in @load { is_on_shelf(placed, @chamber, @shelving) }
  // allow(slow-guard): The largest kiln holds about a hundred pots.
  claim every i, a in @load {
    every j, b in @load { i == j or are_apart(a, b) }
  }
  claim stack_height(@load, @shelving, @shelving.count) <= @chamber.height

pub Kiln is Json

pub fn Kiln.new() -> Kiln {
  Kiln { chamber: :backyard, shelving: :fireclay, load: Map() }
}

fn is_on_shelf(placed: Placed, chamber: Chamber, shelving: Shelving) -> Bool {
  (spot, radius) = (placed.spot, placed.form.radius)
  0 <= spot.shelf < shelving.count
    and radius <= spot.x <= chamber.width - radius
    and radius <= spot.y <= chamber.depth - radius
}

fn are_apart(a: Placed, b: Placed) -> Bool {
  (across, along) = (a.spot.x - b.spot.x, a.spot.y - b.spot.y)
  reach = a.form.radius + b.form.radius
  a.spot.shelf != b.spot.shelf or across * across + along * along >= reach * reach
}

fn tallest(load: Map<Int, Placed>, shelf: Int) -> Int {
  claim 0 <= result <= Form.vase.height
  claim every _, placed in load { placed.spot.shelf != shelf or placed.form.height <= result }
  claim result == 0
    or any _, placed in load { placed.spot.shelf == shelf and placed.form.height == result }

  var height = 0
  for _, placed in load {
    if placed.spot.shelf == shelf { height = max(height, placed.form.height) }
  }

  height
}

// The height of the lowest `count` shelves with their pots. Each rests just above the tallest pot
// below it, and an empty shelf takes up only its own thickness.
fn stack_height(load: Map<Int, Placed>, shelving: Shelving, count: Int) -> Int {
  require count <= shelving.count
  claim result == stacked(load, shelving, count)

  var height = 0
  for shelf in 0..count { height += shelving.thickness + tallest(load, shelf) }

  height
}

pub fn Kiln.headroom(self, shelf: Int) -> Int {
  claim every _, placed in @load { placed.spot.shelf != shelf or placed.form.height <= result }
  claim result == 0
    or any _, placed in @load { placed.spot.shelf == shelf and placed.form.height == result }

  tallest(@load, shelf)
}

// How far the top face of a shelf is above the floor.
pub fn Kiln.elevation(self, shelf: Int) -> Int {
  stack_height(@load, @shelving, shelf) + @shelving.thickness
}

pub fn Kiln.spare_height(self) -> Int {
  @chamber.height - stack_height(@load, @shelving, @shelving.count)
}

// Whether the footprint is clear of every pot but this one.
pub fn Kiln.is_clear(self, id: Int, placed: Placed) -> Bool {
  @load.all((other_id, other) => other_id == id or are_apart(placed, other))
}

// Whether the stack would fit under the roof with the pot here. If it's in the kiln already, the
// shelf that it leaves may get lower.
pub fn Kiln.has_height_for(self, id: Int, placed: Placed) -> Bool {
  var load = copy @load
  load[id] = placed
  stack_height(load, @shelving, @shelving.count) <= @chamber.height
}

// Why the pot can't stand here, or none if it can.
pub fn Kiln.misfit(self, id: Int, placed: Placed) -> Misfit? {
  if not is_on_shelf(placed, @chamber, @shelving) { return :off_shelf }
  if not @has_height_for(id, placed) { return :too_tall }
  if not @is_clear(id, placed) { return :overlaps }
  none
}

// Puts a pot in, or moves one that's there already.
pub fn Kiln.place(edit self, id: Int, placed: Placed) {
  claim succeeds == ((old self).misfit(id, placed) is none)
  claim if fails { identical(self, old self) } else { @load.get(id) == placed }
  claim every other: Int { other == id or @load.get(other) == (old @load).get(other) }
  claim identical(self, Kiln { ..old self, load: @load })

  if @misfit(id, placed) is some(misfit) { fail misfit }
  @load[id] = placed
}

pub fn Kiln.remove(edit self, id: Int) {
  claim not @load.has(id)
  claim every other: Int { other == id or @load.get(other) == (old @load).get(other) }
  claim identical(self, Kiln { ..old self, load: @load })

  @load.swap_remove(id)
}

// Whether each of these two has just the place that the other had, and nothing else has moved.
pub spec fn Kiln.is_swap_of(self, before: Kiln, id: Int, other: Int) -> Bool {
  @chamber == before.chamber
    and @shelving == before.shelving
    and @load.get(id)?.spot == before.load.get(other)?.spot
    and @load.get(other)?.spot == before.load.get(id)?.spot
    and every third: Int {
      third == id or third == other or @load.get(third) == before.load.get(third)
    }
}

// Whether a kiln can hold the swapped pots at all. Every Kiln keeps the rules at the top of this
// file.
pub spec fn Kiln.has_room_to_swap(self, id: Int, form: Form, other: Int) -> Bool {
  any wanted: Kiln {
    wanted.is_swap_of(self, id, other)
      and wanted.load.get(id)?.form == form
      and (not @load.has(id) or wanted.load.get(other)?.form == @load.get(other)?.form)
  }
}

// Stands a pot where the `other` one is, and that one where the first was, which may be outside the
// kiln. Both are lifted before either is set down, so it only matters how they end up.
pub fn Kiln.swap(edit self, id: Int, form: Form, other: Int) {
  require id != other and @load.has(other)
  claim succeeds == (old self).has_room_to_swap(id, form, other)
  claim if fails { identical(self, old self) } else { @is_swap_of(old self, id, other) }

  there = @load[other]
  var kiln = copy self
  kiln.remove(id)
  kiln.remove(other)
  proof part_leaves_room(kiln, id, Placed { form, spot: there.spot })
  kiln.place(id, Placed { form, spot: there.spot })
  if @load.get(id) is some(here) {
    proof part_leaves_room(kiln, other, Placed { ..there, spot: here.spot })
    kiln.place(other, Placed { ..there, spot: here.spot })
  }

  self = kiln
}

// Why the two pots can't trade places, or none if they can.
pub fn Kiln.swap_misfit(self, id: Int, form: Form, other: Int) -> Misfit? {
  var trial = copy self
  trial.swap(id, form, other) catch misfit { return misfit }
  none
}

pub fn Kiln.unload(edit self) {
  claim @load.is_empty()
  claim identical(self, Kiln { ..old self, load: @load })

  @load.clear()
}

// Whether this chamber and these shelves leave at least the room that the kiln has, every way.
spec fn is_as_roomy(chamber: Chamber, shelving: Shelving, kiln: Kiln) -> Bool {
  chamber.width >= kiln.chamber.width
    and chamber.depth >= kiln.chamber.depth
    and shelving.count >= kiln.shelving.count
    and chamber.height - shelving.count * shelving.thickness
      >= kiln.chamber.height - kiln.shelving.count * kiln.shelving.thickness
}

// Changes the chamber or the shelves, and keeps each pot where it was if it still fits there.
pub fn Kiln.refit(edit self, chamber: Chamber, shelving: Shelving) {
  spec has_room = is_as_roomy(chamber, shelving, old self)
  claim @chamber == chamber and @shelving == shelving
  claim every id, placed in @load { (old @load).get(id) == placed }
  claim if has_room {
    every id, placed in old @load { @load.get(id) == placed }
  }

  var kiln = Kiln { chamber, shelving, load: Map() }
  for id, placed in @load {
    // The new kiln only gains pots.
    invariant kiln.chamber == chamber and kiln.shelving == shelving

    prove if has_room { kiln.misfit(id, placed) is none } by { still_fits(self, kiln, id, placed) }
    kiln.place(id, placed) catch _ { continue }
  }

  self = kiln
}
