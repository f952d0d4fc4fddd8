// How the page writes things.
import ./rules/ledger { Terms }
import ./rules/pots { Pot }

pub fn dollars(amount: Int) -> Text {
  "{if amount < 0 { "−" } else { "" }}${amount.abs().with_commas()}"
}

// Such as "Tomo’s tenmoku mug", or "Honey mug" for one of the studio's own.
pub fn pot_title(pot: Pot, terms: Terms?) -> Text {
  match terms {
    some(agreed) => "{agreed.owner.label}’s {pot.name()}"
    none => "{pot.glaze.label} {pot.form.name}"
  }
}

pub fn centimeters(millimeters: Int) -> Text { "{millimeters / 10} cm" }

expect [0, 1250, -35].map(dollars) == ["$0", "$1,250", "−$35"]
