// The line under the map, which says what matters most just now, or else teaches a rule.
import ./rules/bison { Bison, Kind }
import ./rules/game { Game }
import ./rules/grid
import ./rules/herd { fat_per_calf }
import ./rules/weather { Weather, winter_days }
import ./words

const far_meadows: Text = "The richest meadows lie far from warmth."

const tips: List<Text> = [
  "Yearlings are the cheapest leaders in one foot of snow, cows in two, and bulls in anything deeper.",
  "Eaten grass stays gone until spring. Near meadows are worth the most late in winter, when the snow is deep.",
  "An open trail costs only the walking, and a swept meadow stays swept until the next storm.",
  "Steam in the mist marks another vent. An elder in the lead sees farther than the others do.",
  "Wind drifts a foot of snow into each trail, except where pines shelter it.",
  far_meadows,
  "A full animal can eat no more, so fat that it spends in the lead is soon made up.",
  "Tick more bison to share the lead. A team can break a longer trail, but mixing kinds costs more.",
]

pub fn headline(game: Game) -> Text {
  if game.phase == :lost { return "The snow has closed over the last trail." }
  if not game.is_winter() { return "The snow is melting, and the grass is coming back." }
  mourned =
    game.herd.animals.filter(animal => has_just_died(game, animal)).map(animal => animal.name)
  if mourned.is_empty() { advice(game) } else { "{words.join_names(mourned)} died. {advice(game)}" }
}

fn has_just_died(game: Game, animal: Bison) -> Bool {
  last = animal.fat.entries.last() else return false
  day = if game.phase == :morning { game.date.day - 1 } else { game.date.day }
  not animal.is_alive() and last.date.winter == game.date.winter and last.date.day == day
}

fn advice(game: Game) -> Text {
  (day, is_morning) = (game.date.day, game.phase == :morning)
  if day == 1 and game.date.winter == 1 { return first_lesson(is_morning) }
  if game.tonight() == :storm {
    return "A storm comes tonight, and will fill every trail. Get the herd to warmth."
  }

  if day == winter_days {
    return "Spring comes tomorrow, when every {fat_per_calf} fat becomes a calf."
  }

  if is_morning and day > 1 and game.nights[day - 2] == :storm {
    return "The storm has filled every trail and buried the meadows. The open snow is a foot deeper."
  }

  if is_morning and not knows_of_grass(game) {
    return "The meadows that the herd knows are nearly bare. Walk to the edge of the mist to find more."
  }

  tip = tips[day % tips.size]
  if tip == far_meadows and has_calm_run(game.nights[day - 1..]) {
    return "{tip} A run of calm nights is the time to camp on one."
  }

  tip
}

fn has_calm_run(nights: [Weather]) -> Bool {
  for index in 1..nights.size {
    if nights[index - 1] == :calm and nights[index] == :calm { return true }
  }

  false
}

// Whether any known place has even half a day's food for the herd.
fn knows_of_grass(game: Game) -> Bool {
  half_a_meal = game.herd.head_count() * Kind.cow.appetite / 2
  grid.places.any(
    place => game.valley.known.has(place) and game.pasture.grass_at(place) >= half_a_meal
  )
}

table first_lesson(is_morning: Bool) -> Str {
  true  => "Fat is your only money. Click a golden meadow to see what a trail there costs, and click it again to go."
  false => "Now choose where to sleep. The vent is warm, and the trail that you opened makes it cheap to walk back."
}
