// The shelf that the player is packing, and the pot that they've picked up. Picking one up changes
// nothing in the game, so a gesture that's interrupted can't lose it.
import ./game
import ./rules/band { heat_for_setting_down, heat_for_swapping }
import ./rules/bench { piles }
import ./rules/heat { HeatMap }
import ./rules/kiln { Kiln, Misfit, Spot }
import ./rules/outlook { Outlook }
import ./rules/packing { Landing, land }
import ./rules/pots { Pot }

var chosen_shelf = 0
pub var held: Int? = none

// Where on the shelf the pointer or the arrow keys are aiming.
var aim: (Int, Int)? = none

// After Swap is pressed, the player is choosing a packed pot. `refused` is the last that they
// tried.
type Mode = packing | choosing(refused: Int?)

var mode = Mode.packing

// Undo or another tab can take away the shelf that was chosen.
pub live shelf = @chosen_shelf.clamp(0, game.studio.kiln.shelving.count - 1)

pub live pot: Pot? = if @held is some(id) { game.studio.pots.get(id) } else { none }
pub live landing = if @is_choosing { none } else { find_landing() }

pub live can_swap = @pot is not none and game.studio.kiln.load.any((id, _) => @held != id)
pub live is_choosing = @mode != :packing

// The pot that the held one couldn't trade places with, and why, for as long as that's still so.
pub live refusal = find_refusal()

// "Unpack all" or another tab can leave nothing to swap.
task stop_choosing {
  run while @is_choosing and not @can_swap

  @mode = :packing
}

// The kiln as it would be with the held pot set down.
pub live kiln = preview()
pub live heat_map = HeatMap(@kiln, game.studio.burner, game.studio.week.draft, @shelf)

// The heat that the held pot would get on this shelf. It's none if that depends on which swap is
// made.
pub live band_heat = find_band_heat()

fn find_band_heat() -> HeatMap? {
  (id, form) = (try @held, (try @pot).form)
  if @is_choosing { return heat_for_swapping(game.studio, id, form, @shelf) }
  heat_for_setting_down(game.studio, id, @shelf)
}

fn find_landing() -> Landing? {
  (x, y) = try @aim
  land(game.studio.kiln, try @held, (try @pot).form, Spot { shelf: @shelf, x, y })
}

fn find_refusal() -> (Int, Misfit)? {
  :choosing(some(other)) = @mode else return none
  if not game.studio.kiln.load.has(other) { return none }
  (other, try game.studio.kiln.swap_misfit(try @held, (try @pot).form, other))
}

fn preview() -> Kiln {
  var previewed = game.studio.kiln
  if @held is some(id) and @landing is some(found) {
    previewed.place(id, found.placed) catch _ { return game.studio.kiln }
  }

  previewed
}

// The outlook for a pot on the shelf that's showing.
pub fn outlook_at(standing: Pot, spot: Spot) -> Outlook {
  Outlook(standing.glaze, @heat_map.at(spot.x, spot.y), game.studio.burner)
}

pub fn show_shelf(index: Int) {
  if 0 <= index < game.studio.kiln.shelving.count { @chosen_shelf = index }
}

pub fn pick_up(id: Int) {
  @held = id
  @mode = :packing
  @aim = game.studio.kiln.load.get(id).map(placed => (Int(placed.spot.x), Int(placed.spot.y)))
}

pub fn let_go() {
  @held = none
  @mode = :packing
}

// The aim stops where the held pot meets a wall, so that the next nudge starts from there.
pub fn aim_at(x: Int, y: Int) {
  (chamber, radius) = (game.studio.kiln.chamber, @pot?.form.radius else 0)
  @aim = (x.clamp(radius, chamber.width - radius), y.clamp(radius, chamber.depth - radius))
}

// Moves the aim, which starts from the middle of the shelf.
pub fn nudge(across: Int, along: Int) {
  chamber = game.studio.kiln.chamber
  (x, y) = @aim else (chamber.width / 2, chamber.depth / 2)
  aim_at(x + across, y + along)
}

pub fn aim_away() { @aim = none }

// Sets the held pot down if it fits. If it came from a pile, the next one there is picked up.
pub fn set_down() {
  (some(id), some(found)) = (@held, @landing) else return
  alike = piles(game.studio).filter(pile => pile.ids.has(id)).flat_map(pile => copy pile.ids)
  if game.play(:place(id, found.placed.spot)) { @held = alike.first_where(other => other != id) }
}

pub fn toggle_swap() {
  @mode = if @is_choosing { :packing } else { :choosing(none) }
}

// Has the held pot trade places with this one. If they can't, the player goes on choosing.
pub fn swap_with(other: Int) {
  id = @held else return
  if other == id { return }
  if game.play(:swap(id, other)) { let_go() } else { @mode = :choosing(other) }
}

pub fn put_on_bench() {
  if @held is some(id) { game.play(:take_out(id)) }
  let_go()
}

pub fn undo() {
  let_go()
  game.undo()
}

pub fn redo() {
  let_go()
  game.redo()
}
