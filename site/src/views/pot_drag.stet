// Dragging is another way to pick a pot up, aim it and set it down.
import browser
import page
import extra/sortable/dragging { Point }
import ../game
import ../hand
import ./shelf_plan { aim_at_pixel }

live drag = dragging.drag<Int>(
  on.lift: lift(value),
  on.follow: follow(),
  on.drop: drop(),
  on.cancel: hand.let_go(),
)

pub live is_dragging = @drag.is_lifted

// A finger that stays within this many pixels is resting. `dragging` allows enough for a slow
// swipe.
const wobble = 5.0

// Where a finger came down on a pot, until it slides.
var resting_at: Point? = none

// A finger has to rest on a pot to lift it, so that the page can still be scrolled and zoomed.
pub fn press(id: Int, event: PointerEvent) {
  is_second_finger = browser.event_of(event.handle)?.as<browser.PointerEvent>()?.is_primary == false
  if is_second_finger or not @drag.begin(id, event.handle) { return }
  @resting_at = if event.touch { Point { x: event.client_x, y: event.client_y } } else { none }
}

// The second finger of a pinch can land anywhere, and before or after the pot has lifted.
pub fn watch_for_second_finger() {
  document.on_pointerdown(event => {
    if event.is_primary { return }
    if @drag.is_lifted { hand.let_go() }
    @drag.stop()
  })
}

fn has_slid() -> Bool {
  start = @resting_at else return false
  (@drag.pointer.x - start.x).hypot(@drag.pointer.y - start.y) > wobble
}

fn lift(id: Int) {
  if has_slid() { return @drag.stop() }
  hand.pick_up(id)

  // Otherwise the release would click the pot, and pick it up again.
  @drag.capture_in(document.element("main"))
}

fn follow() {
  if has_slid() { @resting_at = none }
  for shelf in 0..game.studio.kiln.shelving.count {
    if is_over("#shelf-tab-{shelf}") { hand.show_shelf(shelf) }
  }

  if is_over("#shelf") and page.rect("#shelf") is some(box) {
    aim_at_pixel(@drag.pointer.x - box.x, @drag.pointer.y - box.y, box.width)
  } else {
    hand.aim_away()
  }
}

fn drop() {
  follow()

  // A finger that only rested is seldom on the pot's center, and didn't mean to move it there.
  if @resting_at is none {
    if is_over("#bench") { hand.put_on_bench() } else { hand.set_down() }
  }

  hand.let_go()
}

fn is_over(selector: Str) -> Bool {
  box = page.rect(selector) else return false
  Point { x, y } = @drag.pointer
  box.x <= x <= box.x + box.width and box.y <= y <= box.y + box.height
}
