// What a player can know about a pot before the kiln is lit.
import ./equipment { Burner }
import ./pots { Glaze, Grade }

// A pot is `at_risk` if it's forecast to be good, but the firing's drift could spoil it.
pub data Outlook { heat: Int, grade: Grade, is_at_risk: Bool }

pub fn Outlook.new(glaze: Glaze, heat: Int, burner: Burner) -> Outlook {
  grade = glaze.grade_at(heat)
  is_safe =
    glaze.grade_at(heat - burner.drift).is_good() and glaze.grade_at(heat + burner.drift).is_good()
  Outlook { heat, grade, is_at_risk: grade.is_good() and not is_safe }
}

// These run from best to worst.
pub type Safety = safe | at_risk | spoiled

pub fn Outlook.safety(self) -> Safety {
  if not @grade.is_good() { return :spoiled }
  if @is_at_risk { :at_risk } else { :safe }
}

// A pot that's shown as good, with no warning, comes out good however the firing drifts.
pub proof fn no_pot_spoils_unwarned(glaze: Glaze, heat: i16, burner: Burner, fired_at: i16) {
  require heat - burner.drift <= fired_at <= heat + burner.drift

  spec outlook = Outlook(glaze, heat, burner)
  claim if outlook.grade.is_good() and not outlook.is_at_risk { glaze.grade_at(fired_at).is_good() }
}

expect [1262, 1263, 1275].map(heat => Outlook(:celadon, heat, :hearth).is_at_risk)
  == [false, true, false]
