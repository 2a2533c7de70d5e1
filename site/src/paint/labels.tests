import ../places/valley_71
import ../rules/fixtures { plain_game, saved_game, winter_moves, year_moves }
import ../rules/game { Game }
import ../rules/quote
import ../words

// The text's size on a laptop, and on a phone.
const small_text = 14.0
const large_text = 28.0

fn proposal(played: Game, team: [Int], goal: Place) -> Proposal {
  offer = quote.offer(played, team, goal)
  path: List<Place> = if offer is :quoted(found) { found.path } else { [] }
  Proposal { goal, path, caption: words.caption(played, team, goal, offer), is_perilous: false }
}

fn measure(text: Str, size: F64) -> F64 { 0.55 * size * F64(text.char_count()) }

fn labels_of(played: Game, marches: [Proposal], text_size: F64) -> List<Label> {
  lay_out(scene.at_rest(played, [0]), played.valley, marches, text_size, measure)
}

fn texts(labels: [Label], style: Style) -> List<Text> {
  labels.filter(label => label.style == style).flat_map(label => label.lines)
}

test "each step that needs breaking has its feet of snow, at its middle" {
  played = Game(71)
  to_elk_park = proposal(played, [1, 3], 84)
  expect texts(labels_of(played, [to_elk_park], large_text), :feet) == ["2′", "3′"]
  labels = labels_of(played, [to_elk_park], small_text)
  expect texts(labels, :feet) == ["2 ft", "3 ft"]
  (area, middle) =
    (labels[labels.size - 1].area, center(to_elk_park.path[1]).toward(center(84), 0.5))
  expect (area.left + area.wide / 2.0 - middle.x).abs() < 0.01
  expect (area.top + area.tall / 2.0 - middle.y).abs() < 0.01
}

test "an open step has no depth, and a drifted one has just its drift" {
  // The first night in valley 4 is windy. The way to Elk Park begins in the creek.
  var played = Game(4)
  expect texts(labels_of(played, [proposal(played, [0], 43)], small_text), :feet) == ["2 ft"]
  played.march([0], 43)
  expect texts(labels_of(played, [proposal(played, [0], 69)], small_text), :feet).is_empty()
  played.march([0], 69)
  expect texts(labels_of(played, [proposal(played, [0], 43)], small_text), :feet) == ["1 ft"]
}

test "whatever the goal, the depths account for the cost, and no other kind of label covers one" {
  (moves, text_size) = (each(0, 3 * year_moves + 6, 4 * year_moves), each(small_text, large_text))
  var saved = saved_game(moves)
  played = saved.replay()
  cows = played.herd.members_of(:cows)
  for goal in grid.places {
    labels = labels_of(played, [proposal(played, cows, goal)], text_size)
    depths = labels.filter(label => label.style == :feet)
    expect labels.all(label => label.style == :feet or label.is_clear_of(depths))

    // Cows pay 7 for each foot.
    feet = texts(depths, :feet).sum(text => text.first_bytes(1).to_int() else panic("no number"))
    expect 7 * feet == ((played.plan(cows, goal).toll.breaking) catch _ { 0 })
  }
}

test "of two routes, only the one that's pointed at has a caption" {
  played = Game(71)
  chosen = proposal(played, [0], valley_71.coyote_bench)
  pointed = proposal(played, [0], valley_71.elk_park)
  expect texts(labels_of(played, [chosen, pointed], small_text), :caption) == pointed.caption
  expect pointed.caption[0] == "Elk Park"
}

test "the known meadows and vents are named, and none in the mist" {
  expect texts(labels_of(Game(71), [], small_text), :place_name)
    == ["Coyote Bench", "Swan Flat", "Larkspur Flat", "Old Kettle", "Elk Park"]
}

test "each known place keeps its name at the end of winter, and in spring" {
  var saved = saved_game(each(winter_moves - 1, winter_moves, 5 * year_moves))
  played = saved.replay()
  known = grid.places.filter(place => played.valley.known.has(place))
  labels = labels_of(played, [], small_text)
  expect texts(labels, :place_name)
    == known.filter_map(place => played.valley.land.sites[place].name)
  expect texts(labels, :grass).is_empty() == played.is_spring()
}

test "no name covers another label, or leaves the picture" {
  (seed, text_size) = (each(1..20), each(small_text, large_text))
  played = Game(seed)
  var all_known = scene.at_rest(played, [0])
  all_known.valley.known = Set.of(grid.places)
  march = proposal(played, [0], grid.within(3, played.place)[0])
  labels = lay_out(all_known, played.valley, [march], text_size, measure)
  for index, label in labels {
    if label.style != :place_name { continue }
    expect label.is_clear_of(labels[..index] + labels[index + 1..])
    expect 0.0 <= label.area.left and label.area.left + label.area.wide <= width
  }
}

fn middle_of(area: Area) -> Point {
  Point { x: area.left + area.wide / 2.0, y: area.top + area.tall / 2.0 }
}

test "a name means its place up to its edges, and the rest of the map means what's under it" {
  (seed, text_size) = (each(4, 71), each(small_text, large_text))
  played = Game(seed)
  labels = labels_of(played, [proposal(played, [0], 43)], text_size)
  names = names_among(labels, measure)
  for label in labels {
    (area, middle) = (label.area, middle_of(label.area))
    for (x, y) in [(-1.0, 0.0), (1.0, 0.0), (0.0, -1.0), (0.0, 1.0)] {
      edge = middle.plus(x * area.wide / 2.0, y * area.tall / 2.0)
      (inside, outside) = (edge.plus(-0.01 * x, -0.01 * y), edge.plus(0.01 * x, 0.01 * y))
      meant = spot_at(inside, none, names)?.place
      if label.style == :place_name {
        expect [words.title(played, meant else panic("no place"))] == label.lines
        expect spot_at(outside, none, names)?.place == geometry.place_under(outside)
      } else if label.style == :caption and y < 0.0 {
        // The caption begins with Elk Park's name. In valley 71, that place has none.
        expect meant == if seed == 4 { some(Place(43)) } else { geometry.place_under(inside) }
      } else {
        expect meant == geometry.place_under(inside)
      }
    }
  }
}

test "whatever route a tap brings up, no other place is named where the next would come back" {
  set_time_limit(120s)
  (moves, text_size) = (each(0, 4 * year_moves), each(small_text, large_text))
  var saved = saved_game(moves)
  played = saved.replay()
  at_rest = names_among(labels_of(played, [], text_size), measure)
  for place in grid.places.filter(it => played.valley.known.has(it)) {
    for point in geometry.corners(place).map(corner => center(place).toward(corner, 0.6)) {
      held = spot_at(point, none, at_rest) else panic("the point is on the ground")
      march = proposal(played, [0], held.place)
      labels =
        lay_out(scene.at_rest(played, [0]), played.valley, [march], text_size, measure, held: held)
      names = names_among(labels, measure)
      expect spot_at(point, held, names)?.place == held.place
      expect names.all(name => name.place == held.place or not name.area.has(point))
    }
  }
}

// Each known place is pointed at, with nothing chosen and then with another place chosen.
fn routes_in(played: Game) -> List<List<Proposal>> {
  known = grid.places.filter(place => played.valley.known.has(place))
  marches = known.map(goal => proposal(played, [0], goal))
  var routes = List<List<Proposal>>()
  for index, pointed in marches {
    routes.push([pointed])
    routes.push([marches[(index + marches.size / 3) % marches.size], pointed])
  }

  routes
}

fn some_games() -> List<Game> {
  var at_dusk = Game(71), late = saved_game(4 * year_moves)
  at_dusk.march([0], 46)
  [Game(71), at_dusk, late.replay()]
}

test "under any routes, the names are the usual ones that no depth or caption covers" {
  set_time_limit(120s)
  (game_number, text_size) = (each(0..3), each(small_text, large_text))
  played = some_games()[game_number]
  usual = labels_of(played, [], text_size).filter(label => label.style == :place_name)
  for marches in routes_in(played) {
    labels = labels_of(played, marches, text_size)
    in_the_way = labels.filter(label => label.style is :feet | :caption)
    expect labels.filter(label => label.style == :place_name)
      == usual.filter(name => name.is_clear_of(in_the_way))
  }
}

test "under any routes, bare ground means itself, but for the name at the head of the caption" {
  set_time_limit(120s)
  (game_number, text_size) = (each(0..3), each(small_text, large_text))
  played = some_games()[game_number]
  usual = labels_of(played, [], text_size).filter(label => label.style == :place_name)
  for marches in routes_in(played) {
    labels = labels_of(played, marches, text_size)
    names = names_among(labels, measure)
    heads = names_among(labels.filter(label => label.style == :caption), measure)
    for point in labels.map(label => middle_of(label.area)) {
      if usual.any(name => name.area.has(point)) { continue }
      if heads.any(head => head.area.has(point)) { continue }
      expect spot_at(point, none, names)?.place == geometry.place_under(point)
    }
  }
}

test "from any name, and under any route, a mouse can reach each usual spot and no other" {
  set_time_limit(120s)
  (seed, text_size) = (each(28, 52, 71), each(small_text, large_text))
  played = Game(seed)
  (at_rest, valley) = (scene.at_rest(played, [0]), played.valley)
  usual = names_among(labels_of(played, [], text_size), measure)
  for marches in routes_in(played) {
    chosen: Proposal? = if marches is [first, _] { first } else { none }
    chosen_depths = depth_labels(valley, marches[..marches.size - 1], text_size, measure)
    expected = usual.filter(name => chosen_depths.all(depth => not depth.area.overlaps(name.area)))
    for held in names_among(labels_of(played, marches, text_size), measure) {
      expect names_within_reach(at_rest, valley, chosen, text_size, measure, held) == expected
    }
  }
}
