import ../rules/report { Totals }
import ../words { dollars }

// A week's money. The rows that seldom apply are left out when they're zero.
pub view Accounts(totals: Totals) {
  profit = totals.profit()

  <dl class="accounts">
    <Row label="Your pots" amount={totals.sales}/>
    <Row label="Neighbors’ rent" amount={totals.rent}/>
    if totals.compensation != 0 {
      <Row class="loss" label="Compensation" amount={totals.compensation}/>
    }
    if totals.wood != 0 { <Row label="A week’s wood" amount={totals.wood}/> }
    if totals.wages != 0 {
      <Row label="Odd jobs, with no firing" amount={totals.wages}/>
    }
    <Row
      class="total"
      class.loss={profit < 0}
      label={if profit < 0 { "Loss" } else { "Profit" }}
      amount={profit}
    />
  </dl>
}

view Row(label: Str, amount: Int, ...div) {
  <div ...><dt>{label}</dt><dd>{dollars(amount)}</dd></div>
}
