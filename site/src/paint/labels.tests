import ../places/valley_71
import ../rules/fixtures { plain_game, saved_game, winter_moves, year_moves }
import ../rules/game { Game }
import ./maps {
  Routes, labels_of, large_text, measure, proposal, route_to, routes_in, small_text, some_games,
}

fn texts(labels: [Label], style: Style) -> List<Text> {
  labels.filter(label => label.style == style).flat_map(label => label.lines)
}

test "each step that needs breaking has its feet of snow, at its middle" {
  played = Game(71)
  to_elk_park = proposal(played, [1, 3], valley_71.elk_park)
  expect texts(labels_of(played, Routes { pointed: to_elk_park }, large_text), :feet)
    == ["2′", "3′"]
  labels = labels_of(played, Routes { pointed: to_elk_park }, small_text)
  expect texts(labels, :feet) == ["2 ft", "3 ft"]
  path = to_elk_park.path else panic("the march was refused")
  (area, middle) =
    (labels[labels.size - 1].area, center(path[1]).toward(center(valley_71.elk_park), 0.5))
  expect (area.left + area.wide / 2.0 - middle.x).abs() < 0.01
  expect (area.top + area.tall / 2.0 - middle.y).abs() < 0.01
}

test "an open step has no depth, and a drifted one has just its drift" {
  // The first night in valley 4 is windy. The way to Elk Park begins in the creek.
  var played = Game(4)
  expect texts(labels_of(played, route_to(played, [0], 43), small_text), :feet) == ["2 ft"]
  played.march([0], 43)
  expect texts(labels_of(played, route_to(played, [0], 69), small_text), :feet).is_empty()
  played.march([0], 69)
  expect texts(labels_of(played, route_to(played, [0], 43), small_text), :feet) == ["1 ft"]
}

test "whatever the goal, the depths account for the cost, and no other kind of label covers one" {
  (moves, text_size) = (each(0, 3 * year_moves + 6, 4 * year_moves), each(small_text, large_text))
  var saved = saved_game(moves)
  played = saved.replay()
  cows = played.herd.members_of(:cows)
  for goal in grid.places {
    labels = labels_of(played, route_to(played, cows, goal), text_size)
    depths = labels.filter(label => label.style == :feet)
    expect labels.all(label => label.style == :feet or label.is_clear_of(depths))

    // Cows pay 7 for each foot.
    feet = texts(depths, :feet).sum(text => text.first_bytes(1).to_int() else panic("no number"))
    expect 7 * feet == ((played.plan(cows, goal).toll.breaking) catch _ { 0 })
  }
}

test "of two routes, only the one that's pointed at has a caption" {
  played = Game(71)
  chosen = proposal(played, [0], valley_71.coyote_bench)
  pointed = proposal(played, [0], valley_71.elk_park)
  expect texts(labels_of(played, Routes { chosen, pointed }, small_text), :caption)
    == pointed.caption
  expect pointed.caption[0] == "Elk Park"
}

test "the known meadows and vents are named, and none in the mist" {
  expect texts(labels_of(Game(71), Routes {}, small_text), :place_name)
    == ["Coyote Bench", "Swan Flat", "Larkspur Flat", "Old Kettle", "Elk Park"]
}

test "each known place keeps its name at the end of winter, and in spring" {
  var saved = saved_game(each(winter_moves - 1, winter_moves, 5 * year_moves))
  played = saved.replay()
  known = grid.places.filter(place => played.valley.known.has(place))
  labels = labels_of(played, Routes {}, small_text)
  expect texts(labels, :place_name)
    == known.filter_map(place => played.valley.land.sites[place].name)
  expect texts(labels, :grass).is_empty() == played.is_spring()
}

test "no name covers another label, or leaves the picture" {
  (seed, text_size) = (each(1..20), each(small_text, large_text))
  played = Game(seed)
  var all_known = scene.at_rest(played, [0])
  all_known.valley.known = Set.of(grid.places)
  march = proposal(played, [0], grid.within(3, played.place)[0])
  layout = lay_out(all_known, played.valley, march, none, text_size, measure)
  labels = layout.uncovered_names() + layout.others
  for index, label in labels {
    if label.style != :place_name { continue }
    expect label.is_clear_of(labels[..index] + labels[index + 1..])
    expect 0.0 <= label.area.left and label.area.left + label.area.wide <= width
  }
}

test "under any routes, the names are the usual ones that no depth or caption covers" {
  set_time_limit(120s)
  (game_number, text_size) = (each(0..3), each(small_text, large_text))
  played = some_games()[game_number]
  usual = labels_of(played, Routes {}, text_size).filter(label => label.style == :place_name)
  for routes in routes_in(played) {
    labels = labels_of(played, routes, text_size)
    in_the_way = labels.filter(label => label.style is :feet | :caption)
    expect labels.filter(label => label.style == :place_name)
      == usual.filter(name => name.is_clear_of(in_the_way))
  }
}

expect text_size_at(900.0) == 14.0
expect text_size_at(360.0) == 27.0
