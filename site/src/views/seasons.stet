// What takes the place of the orders once a winter is over, for better or worse.
import fields
import icons { Icon }
import extra/data_table
import ../moves
import ../presses
import ../rules/bison
import ../rules/game { Game, Year, winters }
import ../rules/herd { fat_per_calf }
import ../session
import ../words

pub view Outcome(on.new_valley) {
  live played = session.played

  <section class="outcome panel">
    match @played.phase {
      :spring => <Spring played={@played}/>
      :finished => {
        <h2><Icon name={icons.mountain_snow}/>"Five winters on"</h2>
        <p class="figure">"{@played.herd.head_count()} bison"</p>
        <p>{verdict(@played.herd.head_count())}</p>
        <Chronicle years={@played.years}/>
        <button class="primary" autofocus on.click={on.new_valley()}>"Find another valley"</button>
      }
      else => {
        <h2><Icon name={icons.cloud_snow}/>"The herd is lost"</h2>
        <p>
          "Only the ravens will see this spring. Feed every day, sleep warm on bitter nights, and share out the lead."
        </p>
        <button class="primary" autofocus on.click={moves.retry_winter(presses.click(event))}>
          "Try this winter again"
        </button>
      }
    }
  </section>
}

view Spring(played: Game) {
  live year = played.this_year()
  live fat = @year.fat_left + played.herd.carried_over
  live names =
    List.filled_by(@year.calves, index => bison.name_for(played.herd.animals.size + index))

  <h2><Icon name={icons.sprout}/>"Spring has come"</h2>
  <p class="figure">{@year.calves.with_noun("calf", "calves")}</p>
  if not @names.is_empty() { <p class="names">{words.join_names(@names)}</p> }
  <p>
    "{@year.survivors} bison came through with {@year.fat_left} fat"
    if played.herd.carried_over > 0 {
      ", and {played.herd.carried_over} was carried over from last spring"
    }
    ". Each calf takes {fat_per_calf}, which leaves {@fat % fat_per_calf} toward the next."
  </p>
  if played.date.winter < winters {
    <p class="muted">"A calf only eats in its first winter. In its second, it can break trail."</p>
  }
  <button class="primary" autofocus on.click={moves.pass_summer(presses.click(event))}>
    if played.date.winter < winters {
      "On to winter {played.date.winter + 1}"
    } else {
      "Count the herd"
    }
  </button>
}

table verdict(head_count: Int) -> Str {
  0..=6   => "A remnant, but a living one. A herd of 7 would have grown."
  7..=12  => "The herd has held its ground, and gained a little. A herd of 13 would be thriving."
  13..=18 => "The herd is thriving, and its trails are known to every elk. A great herd has 19."
  else    => "A great herd. The ground shakes when it moves, and it isn't the geysers."
}

data Row { winter: Int, deaths: Int, fat_left: Int, calves: Int, herd: Int }
pub Row is fields.Fields

fn row_for(winter: Int, year: Year) -> Row {
  Row {
    winter,
    deaths: year.deaths,
    fat_left: year.fat_left,
    calves: year.calves,
    herd: year.survivors + year.calves,
  }
}

view Chronicle(years: List<Year>) {
  live columns = [
    data_table.column("winter", "Winter", sortable: false),
    data_table.column("deaths", "Died", sortable: false),
    data_table.column("fat_left", "Fat left", sortable: false),
    data_table.column("calves", "Born", sortable: false),
    data_table.column("herd", "Herd", sortable: false),
  ]
  live rows = List.filled_by(years.size, index => row_for(index + 1, years[index]))
  live table = data_table.table(@rows, row => "{row.winter}", @columns)

  <data_table.Table table={@table} label="The five winters" cards={false}/>
}
