// The accounts of every week so far, and the ledger of every neighbor's piece.
import fields
import extra/data_table { column }
import widgets/dialog
import widgets/tabs
import ../game
import ../words { dollars }
import ./opening

table Book | label: Str {
  weeks    | "Week by week"
  pieces   | "Neighbors’ pieces"
}

pub data WeekRow {
  week: Int,
  pots: Int,
  sales: Int,
  neighbors: Int,
  wood: Int,
  wages: Int,
  profit: Int,
}

pub WeekRow is fields.Fields

pub data PieceRow {
  piece: Int,
  owner: Text,
  due: Int,
  fee: Int,
  compensation: Int,
  outcome: Text,
  paid: Int,
}

pub PieceRow is fields.Fields

pub view Books(on.close) {
  var book = Book.weeks

  <dialog.Dialog class="books" aria-label="The books" on.close={on.close()}>
    <h2>"The books"</h2>
    <tabs.Tabs
      id="books"
      aria-label="Books"
      items={Book.all}
      selected={@book}
      on.select={@book = value}
    >
      view label(item) { {item.label} }
    </tabs.Tabs>
    <tabs.Panel id="books">
      if @book == :weeks { <Weeks/> } else { <Pieces/> }
    </tabs.Panel>
    <footer>
      if game.studio.last_report is some(report) {
        <button
          on.click={
            on.close()
            opening.look_again()
          }
        >
          "See week {report.week} again"
        </button>
      }
      <button on.click={on.close()}>"Close"</button>
    </footer>
  </dialog.Dialog>
}

view Weeks() {
  live rows = game.studio.books.map(totals => WeekRow {
    week: totals.week,
    pots: totals.pots,
    sales: totals.sales,
    neighbors: totals.rent + totals.compensation,
    wood: totals.wood,
    wages: totals.wages,
    profit: totals.profit(),
  })

  live columns = [
    column("week", "Week"), column("pots", "Pots"), column("sales", "Sales"),
    column("neighbors", "Neighbors"), column("wood", "Wood"), column("wages", "Odd jobs"),
    column("profit", "Profit"),
  ]
  live table =
    data_table.table(@rows, row => "{row.week}", @columns, default_sort: "-week", is_paged: false)

  <Sheet table={@table} label="Weeks" empty="No week has ended yet."/>
  <p class="muted">"Profit is before clay, glazes and upgrades, which you pay for as you go."</p>
}

view Pieces() {
  live rows = game.studio.ledger.loans.map((id, loan) => PieceRow {
    piece: id,
    owner: loan.terms.owner.label,
    due: loan.terms.due,
    fee: loan.terms.fee,
    compensation: loan.terms.compensation,
    outcome: loan.outcome.name,
    paid: loan.payment(),
  })

  live columns = [
    column("piece", "Piece"),
    column("owner", "Owner"),
    column("due", "Week due"),
    column("fee", "Rent"),
    column("compensation", "If spoiled"),
    column("outcome", "Outcome", width: 170),
    column("paid", "To you"),
  ]
  live table =
    data_table.table(@rows, row => "{row.piece}", @columns, default_sort: "-piece", is_paged: false)

  <Sheet table={@table} label="Pieces" empty="No neighbor has left a piece with you yet."/>
}

// A table whose numbers are shown as dollars, apart from the few that count something.
view Sheet<T: fields.Fields + Owned + Copy>(table: data_table.table<T>, label: Str, empty: Str) {
  <data_table.Table table={table} label={label} empty={empty} style.max-height="55dvh">
    view cell(row, field) {
      text = table.cell_text(row, field)
      is_count = field is "week" | "pots" | "piece" | "due"
      if not is_count and text.replace(",", "").to_int() is some(amount) {
        {dollars(amount)}
      } else {
        {text}
      }
    }
  </data_table.Table>
}
