// What the page says about the game.
import ./rules/bison { Kind }
import ./rules/fat { Date }
import ./rules/game { Game, Phase, Refusal, winters }
import ./rules/grid { Place }
import ./rules/herd { Group }
import ./rules/quote { Offer }
import ./rules/weather { winter_days }

pub fn signed(change: Int) -> Text {
  if change > 0 { "+{change}" } else if change < 0 { "−{-change}" } else { "0" }
}

// Joins names as "Sage, Flint and Willow".
pub fn join_names(names: [Text]) -> Text {
  last = names.last() else return ""
  if names.size == 1 { last } else { "{names[..names.size - 1].join(", ")} and {last}" }
}

pub fn date(when: Date) -> Text {
  if when.winter > winters { return "After winter {winters}" }
  if when.day < 1 { return "Autumn {when.winter}" }
  if when.day > winter_days {
    "Spring {when.winter}"
  } else {
    "Winter {when.winter}, day {when.day}"
  }
}

pub fn title(game: Game, place: Place) -> Text {
  if game.valley.known.has(place) {
    game.valley.land.sites[place].title()
  } else {
    "Unknown ground"
  }
}

// What a place offers at this time of day. `offer` is the march there.
pub fn prospect(game: Game, place: Place, offer: Offer) -> Text {
  valley = game.valley
  if not valley.known.has(place) { return "Walk closer to see it" }
  if valley.ground(place) == :crag { return "Too steep to climb" }
  if game.phase == :dusk {
    return "Tonight's cold takes {game.tonight().cold(valley.ground(place))} each"
  }

  grass = game.pasture.grass_at(place)
  cover = valley.snow.cover(valley.land, place)
  snow = if cover == 0 { "no snow" } else { "{cover} ft of snow" }
  if grass == 0 { return "No grass, {snow}" }

  // A death on the way leaves fewer to pay for sweeping, so only the bill can tell.
  stays_buried = match offer {
    :quoted(quote) => cover > 0 and not quote.has_grazing()
    :refused(_) => not game.is_worth_grazing(place)
  }

  if stays_buried { "{grass} grass, not worth sweeping" } else { "{grass} grass, {snow}" }
}

// Whoever leads, as the subject of a sentence.
pub fn leader(game: Game, team: [Int]) -> Text {
  if team is [only] { game.herd.animals[only].name } else { "The team" }
}

// Names every member of the team, unless it's a whole group and has too many to take in at a
// glance.
pub fn who_leads(game: Game, team: [Int]) -> Text {
  names = team.map(number => game.herd.animals[number].name)
  if names is [only] { return "{only} leads alone." }
  match Group.all.first_where(group => team.size > 3 and game.herd.members_of(group) == team) {
    some(:everyone) => "All {team.size} that can lead take turns."
    some(group) => "All {team.size} {group.name} lead."
    none => "{join_names(names)} lead."
  }
}

// The line on an animal's card, with what it would pay to lead alone.
pub fn role_of(kind: Kind, lead_cost: Int?, is_winter: Bool) -> Text {
  if kind == :calf { return "calf · can't lead yet" }
  if is_winter and lead_cost is none { return "{kind.name} · can't lead alone" }
  if lead_cost is some(cost) and cost > 0 { "{kind.name} · leads for {cost}" } else { kind.name }
}

// The line on the card of one that leads with others.
pub fn role_in_team(kind: Kind, number: Int, offer: Offer) -> Text {
  :quoted(quote) = offer else return "{kind.name} · in the team"
  "{kind.name} · share {quote.shares[number]}"
}

// The lines that the map shows beside a place.
pub fn caption(game: Game, team: [Int], goal: Place, offer: Offer) -> List<Text> {
  var lines: List<Text> = [title(game, goal), prospect(game, goal, offer)]
  match offer {
    :quoted(quote) => {
      lines.push("Route costs {quote.travel_cost()} · {signed(quote.total())} fat in all")
      if not quote.deaths.is_empty() { lines.push("{quote.deaths.size} would die") }
    }
    :refused(:leader_too_thin(_) | :team_too_thin) =>
      lines.push("{leader(game, team)} is too thin to lead")
    :refused(_) => {}
  }

  lines
}

// The words on the button that makes the march.
pub fn order(phase: Phase, offer: Offer) -> Text {
  :quoted(quote) = offer else return "Can't go there"
  is_here = quote.path.size == 1
  if phase == :dusk {
    return if is_here { "Sleep here" } else { "Go and sleep" }
  }

  if quote.has_grazing() {
    return if is_here { "Graze here" } else { "Go and graze" }
  }

  if is_here { "Rest here, unfed" } else { "Go, unfed" }
}

pub fn refusal(game: Game, team: [Int], reason: Refusal) -> Text {
  name = leader(game, team)
  match reason {
    :out_of_season => "The winter is over."
    :no_leader => "There's nobody to lead."
    :no_route if team.size > 1 => "The herd knows no way there."
    :no_route => "The herd knows no way there that {name} can lead."
    :leader_too_thin(cost) => "{name} needs more than {cost} fat to break a trail there. Choose another leader, or a nearer place."
    :team_too_thin =>
      "The team is too thin to break a trail there. Choose other leaders, or a nearer place."
  }
}
