// Every gain and loss of one animal, living or dead.
import fields
import extra/data_table
import widgets/dialog
import ../rules/bison { Bison }
import ../rules/fat { Fat, Reason }
import ../session
import ../words
import ./change { Change }

data Row { number: Int, date: Text, reason: Text, change: Int, balance: Int }
pub Row is fields.Fields

fn newest_first(fat: Fat) -> List<Row> {
  balances = fat.balances()
  var rows = List<Row>()
  for number, entry in reverse fat.entries {
    rows.push(Row {
      number,
      date: words.date(entry.date),
      reason: entry.reason.label,
      change: entry.change,
      balance: balances[number],
    })
  }

  rows
}

pub view Ledger(first: Int, on.close) {
  var number = first
  live animals = session.played.herd.animals

  <dialog.Dialog aria-label="Ledger" on.close={on.close()}>
    <header class="row">
      <h2>"Every gain and loss"</h2>
      <select aria-label="Animal" value={edit @number}>
        for other, animal in @animals key other {
          <option value="{other}">
            if animal.is_alive() { "{animal.name}" } else { "{animal.name} (dead)" }
          </option>
        }
      </select>
      <button on.click={on.close()}>"Close"</button>
    </header>
    if @animals.get(@number) is some(animal) { <Account key={@number} animal={animal}/> }
  </dialog.Dialog>
}

view Account(animal: Bison) {
  live columns = [
    data_table.column("date", "When", sortable: false, cell_class: "wrap"),
    data_table.column("reason", "What", cell_class: "wrap"),
    data_table.column("change", "Change"),
    data_table.column("balance", "Fat", sortable: false),
  ]
  live table =
    data_table.table(newest_first(animal.fat), row => "{row.number}", @columns, is_paged: false)

  <ul class="totals" aria-label="Lifetime totals">
    for reason in Reason.all {
      total = animal.fat.total_for(reason)
      if total != 0 { <li>"{reason.label} " <Change amount={total}/></li> }
    }
    <li class="balance">"Fat now " <b>"{animal.fat.amount}"</b></li>
  </ul>
  <data_table.Table
    table={@table}
    class="entries"
    label="Gains and losses"
    cards={false}
    style.max-height="50dvh"
  >
    view cell(row, field) {
      if field == "change" {
        <Change amount={row.change}/>
      } else {
        "{@table.cell_text(row, field)}"
      }
    }
  </data_table.Table>
}
