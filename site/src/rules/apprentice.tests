import random
import ./equipment { Burner, Chamber, Shelving }
import ./pots { Form, Glaze }
import ./studio { Equipment, busy_studio, take_every_offer, with_only }

test "the apprentice finds good heat for the first six mugs" {
  var studio = Studio()
  pack_the_rest(edit studio)
  expect studio.kiln.load.size == 6
  expect studio.report_at(0).totals().good_pots == 6
}

test "in any week, nothing that the apprentice packs is spoiled" (seed: Int) {
  var studio = Studio()
  studio.end_week(seed)
  take_every_offer(edit studio)
  pack_the_rest(edit studio)
  studio.end_week(seed)
  expect studio.books[1].good_pots == studio.books[1].pots > 0
}

test "with any equipment, nothing that the apprentice packs is spoiled, however far the fire drifts" {
  (chamber, shelving, burner) = (each(Chamber.all), each(Shelving.all), each(Burner.all))
  var studio =
    busy_studio(Equipment { chamber, shelving, burner, crew: :apprentice }, [], each(1, 2))
  pack_the_rest(edit studio)
  for drift in -burner.drift..=burner.drift {
    expect studio.report_at(drift).totals().good_pots == studio.kiln.load.size >= 6
  }
}

// The player stands one of their newest pots on each of these shelves, if it fits.
fn begin_packing(edit studio: Studio, shelves: [u8]) {
  for index, id in studio.pots.keys().reversed() {
    shelf = Int(shelves.get(index) else break) % studio.kiln.shelving.count
    studio.place(id, Spot { shelf, x: 150, y: 150 }) catch _ { continue }
  }
}

test "in a kiln that the player has begun, the apprentice spoils nothing and changes no pot's heat" (
  equipment: Equipment,
  pots: List<Pot>,
  shelves: List<u8>,
  seed: Int,
) {
  var studio = busy_studio(equipment, pots, seed)
  begin_packing(edit studio, shelves)
  drift = each(-1, 1) * equipment.burner.drift
  begun = Map.of(
    studio.report_at(drift).lines.filter(line => line.fired is not none),
    line => (line.id, line.fired),
  )
  pack_the_rest(edit studio)
  for line in studio.report_at(drift).lines {
    fired = line.fired else continue
    expect if begun.has(line.id) { begun[line.id] == fired } else { fired.grade().is_good() }
  }
}

test "the apprentice neither moves the player's pots nor lifts them" {
  var studio = Studio()
  spot = Spot { shelf: 1, x: 385, y: 55 }
  studio.place(1, spot)
  pack_the_rest(edit studio)
  expect studio.kiln.load.get(1)?.spot == spot and studio.kiln.elevation(1) == 80
  expect studio.kiln.load.size == 6
}

test "the apprentice packs the neighbors' pieces first, and looks for prize heat" {
  var studio = Studio()
  studio.accept(:ines, 3)
  pack_the_rest(edit studio)
  expect studio.kiln.load.keys()[0] == 7
  expect studio.report_at(0).lines.first_where(line => line.id == 7)?.fired?.grade() is some(:prize)
}

test "with room to spare, the apprentice passes over fine heat for prize heat" {
  var studio = Studio()
  pack_the_rest(edit studio)
  expect studio.report_at(0).lines.count(line => line.fired?.grade() is some(:prize)) == 6
}

test "a due piece that would be packed alone is packed whatever else is on the bench" (
  equipment: Equipment,
  pots: List<Pot>,
  shelves: List<u8>,
  seed: Int,
) {
  var studio = busy_studio(equipment, pots, seed)
  if each(false, true) { begin_packing(edit studio, shelves) }
  var alone = with_only(studio, id => studio.kiln.load.has(id) or studio.ledger.terms(id)?.due == 2)
  pack_the_rest(edit alone)
  pack_the_rest(edit studio)
  expect alone.kiln.load.keys().filter(id => not studio.kiln.load.has(id)) == []
}

// A yardstick for how full a kiln can be, which pays no heed to what's due.
fn pack_by_height(edit studio: Studio) {
  bench = studio.pots
    .map((id, pot) => (id, pot))
    .sorted_by(((id, pot)) => (not studio.ledger.loans.has(id), -pot.form.height, -pot.glaze.ideal))
  for shelf in 0..studio.kiln.shelving.count {
    for (id, pot) in bench {
      if not studio.kiln.load.has(id) { pack_one(edit studio, id, pot, shelf) }
    }
  }
}

// A week's work for the largest crew, drawn from these forms.
fn full_bench(forms: [Form], seed: Int) -> List<Pot> {
  var rng = random.new(seed)
  List.filled_by(50, _ => Pot {
    form: forms[rng.below(forms.size)],
    glaze: Glaze.all[rng.below(Glaze.all.size)],
  })
}

test "over many loads, putting the due pieces first costs less than one pot in fifty" {
  set_time_limit(120s)
  forms = Form.all[..each(1, 6)]
  var packed = 0, yardstick = 0
  for seed in 0..162 {
    equipment = Equipment {
      chamber: Chamber.all[seed % 3],
      shelving: Shelving.all[seed / 3 % 3],
      burner: Burner.all[seed / 9 % 3],
      crew: :thrower,
    }

    var studio = busy_studio(equipment, full_bench(forms, seed), seed)
    var by_height = copy studio
    pack_the_rest(edit studio)
    pack_by_height(edit by_height)
    packed += studio.kiln.load.size
    yardstick += by_height.kiln.load.size
  }

  expect 50 * packed > 49 * yardstick
}

test "the leftovers count the bench and its due pieces, and say if a packed pot is in the way" {
  var studio = Studio()
  studio.accept(:ines, 3)
  studio.accept(:tomo, 4)
  (shelf, needs_lifting) = each((0, false), (1, true))
  studio.place(7, Spot { shelf, x: 220, y: 75 })
  expect Leftovers(studio.kiln, studio) == Leftovers { pots: 12, due: 2, needs_lifting }
}
