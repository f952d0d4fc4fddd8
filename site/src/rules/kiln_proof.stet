// The proofs that no pot is crushed, overhangs or overlaps, and the lemmas about stacking.
part of kiln

// `stack_height` as a recursion, which the proofs go through a shelf at a time.
spec fn stacked(load: Map<Int, Placed>, shelving: Shelving, count: Int) -> Int {
  if count <= 0 { return 0 }
  stacked(load, shelving, count - 1) + shelving.thickness + tallest(load, count - 1)
}

proof fn stack_grows(load: Map<Int, Placed>, shelving: Shelving, low: Int, high: Int) {
  require 0 <= low <= high
  claim stacked(load, shelving, low) <= stacked(load, shelving, high)

  if low < high { stack_grows(load, shelving, low, high - 1) }
}

// Leaving the shelves' own thickness aside, part of a load stacks no higher than all of it.
proof fn part_is_no_taller(whole: Kiln, part: Map<Int, Placed>, shelving: Shelving, count: Int) {
  require count >= 0 and every id, placed in part { whole.load.get(id) == placed }

  spec used = min(count, whole.shelving.count)
  claim stacked(part, shelving, count) - count * shelving.thickness
    <= stacked(whole.load, whole.shelving, used) - used * whole.shelving.thickness

  if count > 0 { part_is_no_taller(whole, part, shelving, count - 1) }
}

// While a load is moved to a kiln with as much room, each next pot fits.
proof fn still_fits(from: Kiln, to: Kiln, id: Int, placed: Placed) {
  require is_as_roomy(to.chamber, to.shelving, from) and from.load.get(id) == placed
  require every other, it in to.load { from.load.get(other) == it }
  claim to.misfit(id, placed) is none

  prove every part: Map<Int, Placed> {
    if every other, it in part { from.load.get(other) == it } {
      stacked(part, to.shelving, to.shelving.count) <= to.chamber.height
    }
  } by {
    part_is_no_taller(from, part, to.shelving, to.shelving.count)
  }

  prove to.is_clear(id, placed)
}

// A pot fits if any kiln like this one holds both it and all that's here.
proof fn part_leaves_room(part: Kiln, id: Int, placed: Placed) {
  claim every whole: Kiln {
    if whole.chamber == part.chamber
        and whole.shelving == part.shelving
        and whole.load.get(id) == placed
        and (every other, it in part.load { whole.load.get(other) == it }) {
      part.misfit(id, placed) is none
    }
  } by {
    still_fits(whole, part, id, placed)
  }
}

proof fn same_stack(a: Kiln, b: Kiln, count: Int) {
  require a.shelving == b.shelving
    and every shelf in 0..count { a.headroom(shelf) == b.headroom(shelf) }
  claim stacked(a.load, a.shelving, count) == stacked(b.load, b.shelving, count)

  if count > 0 { same_stack(a, b, count - 1) }
}

// A pot that's put in lifts only the shelves above it, and only if it's the tallest on its own.
pub proof fn lifts_only_shelves_above(before: Kiln, after: Kiln, id: Int, placed: Placed) {
  require after.shelving == before.shelving
    and not before.load.has(id)
    and after.load.get(id) == placed
  require every other: Int {
    other == id or after.load.get(other) == before.load.get(other)
  }

  spec is_tallest = placed.form.height > before.headroom(placed.spot.shelf)
  spec highest = if is_tallest { placed.spot.shelf } else { before.shelving.count - 1 }
  claim every shelf in 0..=highest { after.elevation(shelf) == before.elevation(shelf) } by {
    same_stack(before, after, shelf)
  }

  prove every shelf in 0..highest { before.headroom(shelf) == after.headroom(shelf) }
}

// The pots above the shelf `top` make no difference to its height, or to any below it.
pub proof fn ignores_shelves_above(a: Kiln, b: Kiln, top: Int) {
  require a.shelving == b.shelving
  require every id, placed in a.load { placed.spot.shelf > top or b.load.get(id) == placed }
  require every id, placed in b.load { placed.spot.shelf > top or a.load.get(id) == placed }
  claim every shelf in 0..=min(top, a.shelving.count) { a.elevation(shelf) == b.elevation(shelf) }
}

// The shelves stand in order, between the floor and the roof.
pub proof fn shelves_are_in_order(kiln: Kiln, low: Int, high: Int) {
  require 0 <= low <= high < kiln.shelving.count
  claim 0 < kiln.elevation(low) <= kiln.elevation(high) <= kiln.chamber.height
}

// The bottom shelf lies on the floor, and the tallest pot on each shelf sets the height of the
// next.
pub proof fn shelves_rest_on_the_tallest_pot(kiln: Kiln, shelf: Int) {
  require 0 < shelf < kiln.shelving.count
  claim kiln.elevation(0) == kiln.shelving.thickness
  claim kiln.elevation(shelf) - kiln.shelving.thickness
    == kiln.elevation(shelf - 1) + kiln.headroom(shelf - 1)
}

// No pot is crushed: its rim is no higher than the roof, or the underside of any shelf above it.
pub proof fn no_pot_is_crushed(kiln: Kiln, id: Int, placed: Placed, above: Int) {
  require kiln.load.get(id) == placed and placed.spot.shelf < above <= kiln.shelving.count

  spec rim = kiln.elevation(placed.spot.shelf) + placed.form.height
  claim rim <= kiln.chamber.height
  claim rim <= kiln.elevation(above) - kiln.shelving.thickness

  stack_grows(kiln.load, kiln.shelving, placed.spot.shelf + 1, above)
}

spec fn covers(placed: Placed, x: Int, y: Int) -> Bool {
  (across, along) = (x - placed.spot.x, y - placed.spot.y)
  across * across + along * along < placed.form.radius * placed.form.radius
}

// No pot hangs over an edge. This doesn't use `is_on_shelf`, so it would catch a slip there.
pub proof fn no_pot_overhangs(kiln: Kiln, id: Int, placed: Placed, x: Int, y: Int) {
  require kiln.load.get(id) == placed and covers(placed, x, y)
  claim 0 < x < kiln.chamber.width and 0 < y < kiln.chamber.depth
}

// No point of a shelf is under two pots. This doesn't use `are_apart`, so it would catch a slip
// there.
pub proof fn no_point_is_shared(kiln: Kiln, i: Int, a: Placed, j: Int, b: Placed, x: Int, y: Int) {
  require i != j and kiln.load.get(i) == a and kiln.load.get(j) == b
  claim not (a.spot.shelf == b.spot.shelf and covers(a, x, y) and covers(b, x, y))

  if covers(a, x, y) and covers(b, x, y) {
    triangle(x - a.spot.x, y - a.spot.y, a.form.radius, x - b.spot.x, y - b.spot.y, b.form.radius)
  }
}

// If (ux, uy) is shorter than r, and (vx, vy) than s, then their difference is shorter than r + s.
proof fn triangle(ux: Int, uy: Int, r: Int, vx: Int, vy: Int, s: Int) {
  require r > 0 and s > 0 and ux * ux + uy * uy < r * r and vx * vx + vy * vy < s * s

  spec gap = (ux - vx) * (ux - vx) + (uy - vy) * (uy - vy)
  claim gap < (r + s) * (r + s)

  // The gap falls short of a weighted sum of the two lengths by a square, which can't be negative.
  spec weighted = s * (ux * ux + uy * uy) + r * (vx * vx + vy * vy)
  spec slack = (s * ux + r * vx) * (s * ux + r * vx) + (s * uy + r * vy) * (s * uy + r * vy)

  // Multiplying out both sides shows this.
  prove r * s * gap == (r + s) * weighted - slack
  prove slack >= 0
  prove r * s * gap < r * s * ((r + s) * (r + s))
}
