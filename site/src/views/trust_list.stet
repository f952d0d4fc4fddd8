// How far each neighbor trusts the studio, and where the forecast would take that.
import ../game
import ../rules/ledger { Neighbor }
import ../rules/trust { Trust, fee_bonus, most_trust, standing_at }

pub view TrustList() {
  <section id="trust" aria-label="Trust">
    <h3>"Trust, out of {most_trust}"</h3>
    <ul class="bare-list">
      for neighbor in Neighbor.all { <Row neighbor={neighbor}/> }
    </ul>
    if not game.forecast.trust_changes.is_empty() {
      <p class="muted">
        "An arrow shows the new trust, if the week ends now and the forecast holds."
      </p>
    }
  </section>
}

view Row(neighbor: Neighbor) {
  trust = game.studio.trust.of(neighbor)
  standing = standing_at(trust)

  <li>
    <strong>{neighbor.label}</strong>
    <span class="figure">
      "{trust}"
      if game.forecast.trust_changes.first_where(it => it.neighbor == neighbor) is some(change) {
        <span class={if change.to > trust { "gain" } else { "loss" }}>
          " → {change.to}"
        </span>
      }
    </span>
    <span class="badge" class.danger={standing == :wary} class.success={standing == :loyal}>
      {standing.name}
    </span>
    <span class="muted fees">{fees_text(trust)}</span>
  </li>
}

fn fees_text(trust: Trust) -> Text {
  if standing_at(trust) == :wary { return "no offers" }
  bonus = fee_bonus(trust)
  if bonus == 0 { "usual fees" } else { "fees {if bonus > 0 { "+" } else { "−" }}{bonus.abs()}%" }
}
