// The rules, in the player's words.
import fields
import extra/data_table
import widgets/dialog
import widgets/shortcuts
import ../keys
import ../rules/bison { Kind }
import ../rules/herd { fat_per_calf }
import ../rules/weather { Weather }

pub view Help(on.close) {
  <dialog.Dialog aria-label="The rules" on.close={on.close()}>
    <header class="row">
      <h2>"Grow the herd through five winters"</h2>
      <button on.click={on.close()}>"Close"</button>
    </header>
    <p>
      <b>"Two marches a day. "</b>
      "In the morning the herd grazes where it stops, and at dusk it sleeps where it stops. Click any place that it knows to see the least tiring route and its cost. Click again to go."
    </p>
    <p>
      <b>"Same as yesterday. "</b>
      "From a winter's second morning, this button under the map plays a whole day at one press, and so does R. The team that's chosen now leads to where the herd stopped yesterday morning, and then to where it slept. The button shows what that does to the herd's fat, night included."
    </p>
    <p>
      <b>"Fat pays for everything. "</b>
      "Whoever leads pays to break trail. Each animal pays 1 for a step, or 2 in the creek, and 1 for each foot of snow that's swept off a meadow. One that runs out of fat dies."
    </p>
    <p>
      <b>"A team shares the lead. "</b>
      "Click a card to have one animal lead alone, tick its box to add it to the team, or pick a whole group. Calves can't join. Each step costs the highest price that any member would pay, so mixing kinds costs more. Whichever member has the most fat pays next, and none pays so much that the walk would kill it. The herd sees as far as the member that sees farthest."
    </p>
    <p>
      <b>"Trails are an investment. "</b>
      "An open one costs the leaders nothing extra. A windy night drifts a foot into it, unless pines shelter it. A storm fills them all, and deepens the snow."
    </p>
    <p>
      <b>"Warmth and food lie apart. "</b>
      "A night costs least at a vent, more in pines and most in the open. Eaten grass stays gone until spring, when every {fat_per_calf} fat that's left becomes a calf."
    </p>
    <section class="leaders">
      <h3>"What a leader pays for one step, by the depth of the snow"</h3>
      <Prices/>
    </section>
    <section class="nights">
      <h3>"What a night costs each animal, by where it sleeps"</h3>
      <Nights/>
    </section>
    <h3>"Keys"</h3>
    <shortcuts.Sheet commands={keys.commands}/>
  </dialog.Dialog>
}

data Row { leader: Text, one: Int?, two: Int?, three: Int?, five: Int? }
pub Row is fields.Fields

fn row_for(kind: Kind) -> Row {
  Row {
    leader: kind.name,
    one: kind.breaking_cost(1),
    two: kind.breaking_cost(2),
    three: kind.breaking_cost(3),
    five: kind.breaking_cost(5),
  }
}

view Prices() {
  live columns = [
    data_table.column("leader", "Leader"),
    data_table.column("one", "1 ft"),
    data_table.column("two", "2 ft"),
    data_table.column("three", "3 ft"),
    data_table.column("five", "5 ft"),
  ]
  live rows = Kind.all.filter(kind => kind != :calf).map(kind => row_for(kind))
  live table = data_table.table(@rows, row => row.leader, @columns)

  <data_table.Table table={@table} label="The cost of breaking trail" cards={false}/>
}

data Night { weather: Text, at_vent: Int, in_pines: Int, in_open: Int }
pub Night is fields.Fields

view Nights() {
  live columns = [
    data_table.column("weather", "Weather"),
    data_table.column("at_vent", "Vent"),
    data_table.column("in_pines", "Pines"),
    data_table.column("in_open", "Open"),
  ]
  live rows = Weather.all.map(it => Night {
    weather: it.label,
    at_vent: it.at_vent,
    in_pines: it.in_pines,
    in_open: it.in_open,
  })

  live table = data_table.table(@rows, row => row.weather, @columns)

  <data_table.Table table={@table} label="The cost of a night" cards={false}/>
}
