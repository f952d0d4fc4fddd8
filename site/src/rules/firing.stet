// What the fire does to each pot.
import ./equipment { Burner }
import ./heat { Draft, forecast }
import ./kiln { Kiln, Spot }
import ./pots { Grade, Pot }

pub data Fired { pot: Pot, spot: Spot, heat: Int }

// No grade is ever stored, so it can only follow from the glaze and the heat.
pub fn Fired.grade(self) -> Grade { @pot.glaze.grade_at(@heat) }

pub fn heat_at(kiln: Kiln, burner: Burner, draft: Draft, spot: Spot, drift: Int) -> Int {
  forecast(kiln, burner, draft, spot) + drift
}

// Each pot that's in the kiln, as it comes out of a firing that runs `drift` degrees hot.
pub fn fire(
  pots: Map<Int, Pot>,
  kiln: Kiln,
  burner: Burner,
  draft: Draft,
  drift: Int,
) -> Map<Int, Fired> {
  claim every id: Int { result.has(id) == (pots.has(id) and kiln.load.has(id)) }
  claim every id, fired in result {
    pots.get(id) == fired.pot
      and kiln.load.get(id)?.spot == fired.spot
      and fired.heat == forecast(kiln, burner, draft, fired.spot) + drift
  }

  var results = Map<Int, Fired>()
  for id, placed in kiln.load {
    pot = pots.get(id) else continue
    results[id] = Fired {
      pot,
      spot: placed.spot,
      heat: heat_at(kiln, burner, draft, placed.spot, drift),
    }
  }

  results
}
