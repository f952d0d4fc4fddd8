import widgets/dialog
import widgets/toasts
import widgets/tooltips
import ./game
import ./keys
import ./views/bench_panel { BenchPanel }
import ./views/fire_art { Bricks }
import ./views/forecast_panel { ForecastPanel }
import ./views/kiln_panel { KilnPanel }
import ./views/masthead { Masthead }
import ./views/opening { Opening }
import ./views/pot_drag
import ./views/pottery { Paints }
import ./views/shelf_panel { ShelfPanel }
import ./views/workshop { Workshop }

view Page() {
  <div
    class="studio"
    on.keydown={keys.press(event, keys.anywhere)}
    on.mount={pot_drag.watch_for_second_finger()}
  >
    <Paints/>
    <Bricks/>
    <Masthead/>
    if game.is_save_unreadable {
      <p class="alert warning" role="alert">
        "Your saved game couldn’t be read, so this is a new one."
      </p>
    }
    <main>
      <div class="workshop"><Workshop/></div>
      <div class="packing">
        <ShelfPanel/>
        <BenchPanel/>
      </div>
      <div class="firing">
        <KilnPanel/>
        <ForecastPanel/>
      </div>
    </main>
    <Opening/>
    <dialog.ConfirmDialog/>
    <toasts.ToastList class.hushed={forecast_panel.is_asking}/>
    <tooltips.Tooltips/>
  </div>
}
