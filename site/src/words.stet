// How the page writes things.
import ./rules/ledger { Terms }
import ./rules/outlook { Outlook }
import ./rules/pots { Pot }

pub fn dollars(amount: Int) -> Text {
  "{if amount < 0 { "−" } else { "" }}${amount.abs().with_commas()}"
}

// Such as "Tomo’s tenmoku mug", or "Honey mug" for one of the studio's own.
pub fn pot_title(pot: Pot, terms: Terms?) -> Text {
  match terms {
    some(agreed) => "{agreed.owner.label}’s {pot.name()}"
    none => "{pot.glaze.label} {pot.form.name}"
  }
}

// When a piece has to be fired, as it's said in `week`.
pub fn due_text(terms: Terms, week: Int) -> Text {
  match terms.due - week {
    0 => "this week"
    1 => "by next week"
    else => "by week {terms.due}"
  }
}

pub fn centimeters(millimeters: Int) -> Text { "{millimeters / 10} cm" }

// Such as "1290°, too hot: a second".
pub fn outlook_text(pot: Pot, outlook: Outlook) -> Text {
  (heat, grade) = (outlook.heat, outlook.grade)
  match outlook.safety {
    :safe => "{heat}°: {grade.name}"
    :at_risk => "{heat}°: {grade.name}, but the fire may drift enough to spoil it"
    :spoiled => "{heat}°, too {if heat > pot.glaze.ideal { "hot" } else { "cool" }}: a {grade.name}"
  }
}

expect [0, 1250, -35].map(dollars) == ["$0", "$1,250", "−$35"]
