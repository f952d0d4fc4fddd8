// What a player can know about a pot before the kiln is lit.
import ./equipment { Burner }
import ./pots { Glaze, Grade }

// These run from best to worst. A pot is `spoiled` if it's forecast to be a second or a waster, and
// `at_risk` if only the firing's drift could make it one.
pub type Safety = safe | at_risk | spoiled

pub data Outlook { heat: Int, grade: Grade, safety: Safety }

pub fn Outlook.new(glaze: Glaze, heat: Int, burner: Burner) -> Outlook {
  grade = glaze.grade_at(heat)
  if not grade.is_good() { return Outlook { heat, grade, safety: :spoiled } }
  is_safe =
    glaze.grade_at(heat - burner.drift).is_good() and glaze.grade_at(heat + burner.drift).is_good()
  Outlook { heat, grade, safety: if is_safe { :safe } else { :at_risk } }
}

// A pot that's shown as good, with no warning, comes out good however the firing drifts.
pub proof fn no_pot_spoils_unwarned(glaze: Glaze, heat: i16, burner: Burner, fired_at: i16) {
  require heat - burner.drift <= fired_at <= heat + burner.drift

  spec outlook = Outlook(glaze, heat, burner)
  claim outlook.grade.is_good() == (outlook.safety != :spoiled)
  claim if outlook.safety == :safe { glaze.grade_at(fired_at).is_good() }
}

expect [1262, 1263, 1275].map(heat => Outlook(:celadon, heat, :hearth).safety)
  == [:safe, :at_risk, :spoiled]
