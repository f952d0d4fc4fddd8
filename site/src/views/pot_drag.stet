// Dragging is another way to pick a pot up, aim it and set it down.
import browser
import page
import extra/sortable/dragging { Point }
import ../game
import ../hand
import ./shelf_plan { aim_at_pixel }

live drag = dragging.drag<Int>(
  on.lift: lift(value),
  on.follow: follow(),
  on.drop: drop(),
  on.cancel: hand.let_go(),
)

pub live is_dragging = @drag.is_lifted

// A finger has to rest on a pile to lift from it, so that the bench can still be scrolled past.
pub fn press(id: Int, event: PointerEvent) {
  @drag.begin(id, event.handle, on_handle: game.studio.kiln.load.has(id))
}

fn lift(id: Int) {
  hand.pick_up(id)

  // Otherwise the release would click the pot, and pick it up again.
  @drag.capture_in(document.element("main"))
}

fn follow() {
  for shelf in 0..game.studio.kiln.shelving.count {
    if is_over("#shelf-tab-{shelf}") { hand.show_shelf(shelf) }
  }

  if is_over("#shelf") and page.rect("#shelf") is some(box) {
    aim_at_pixel(@drag.pointer.x - box.x, @drag.pointer.y - box.y, box.width)
  } else {
    hand.aim_away()
  }
}

fn drop() {
  follow()
  if is_over("#bench") { hand.put_on_bench() } else { hand.set_down() }
  hand.let_go()
}

fn is_over(selector: Str) -> Bool {
  box = page.rect(selector) else return false
  Point { x, y } = @drag.pointer
  box.x <= x <= box.x + box.width and box.y <= y <= box.y + box.height
}
