import widgets/tooltips
import ./hand
import ./views/bench_panel { BenchPanel }
import ./views/fire_art { Bricks }
import ./views/masthead { Masthead }
import ./views/pottery { Paints }
import ./views/shelf_panel { ShelfPanel }
import ./views/workshop { Workshop }

view Page() {
  <div class="studio" on.keydown.escape={hand.let_go()}>
    <Paints/>
    <Bricks/>
    <Masthead/>
    <main>
      <div class="workshop"><Workshop/></div>
      <div class="packing">
        <ShelfPanel/>
        <BenchPanel/>
      </div>
    </main>
    <tooltips.Tooltips/>
  </div>
}
