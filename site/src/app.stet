import ./views/bench_panel { BenchPanel }
import ./views/masthead { Masthead }
import ./views/pottery { Paints }

view Page() {
  <div class="studio">
    <Paints/>
    <Masthead/>
    <main>
      <div class="packing">
        <BenchPanel/>
      </div>
    </main>
  </div>
}
