import ./paint/geometry { center }
import ./paint/maps {
  Routes, labels_of, large_text, layout_of, route_to, routes_in, small_text, some_games,
}
import ./rules/fixtures { saved_game, year_moves }
import ./rules/game { Game }
import ./words

fn middle_of(area: Area) -> Point {
  Point { x: area.left + area.wide / 2.0, y: area.top + area.tall / 2.0 }
}

test "a name means its place up to its edges, and the rest of the map means what's under it" {
  (seed, text_size) = (each(4, 71), each(small_text, large_text))
  played = Game(seed)
  labels = labels_of(played, route_to(played, [0], 43), text_size)
  names = names_among(labels)
  for label in labels {
    (area, middle) = (label.area, middle_of(label.area))
    for (x, y) in [(-1.0, 0.0), (1.0, 0.0), (0.0, -1.0), (0.0, 1.0)] {
      edge = middle.plus(x * area.wide / 2.0, y * area.tall / 2.0)
      (inside, outside) = (edge.plus(-0.01 * x, -0.01 * y), edge.plus(0.01 * x, 0.01 * y))
      meant = spot_at(inside, none, names)?.place()
      if label.style == :place_name {
        expect [words.title(played, meant else panic("no place"))] == label.lines
        expect spot_at(outside, none, names)?.place() == geometry.place_under(outside)
      } else if label.style == :caption and y < 0.0 {
        // The caption begins with Elk Park's name. In valley 71, that place has none.
        expect meant == if seed == 4 { some(Place(43)) } else { geometry.place_under(inside) }
      } else {
        expect meant == geometry.place_under(inside)
      }
    }
  }
}

test "whatever route a tap brings up, no other place is named where the next would come back" {
  set_time_limit(120s)
  (moves, text_size) = (each(0, 4 * year_moves), each(small_text, large_text))
  var saved = saved_game(moves)
  played = saved.replay()
  at_rest = names_among(labels_of(played, Routes {}, text_size))
  for place in grid.places.filter(it => played.valley.known.has(it)) {
    for point in geometry.corners(place).map(corner => center(place).toward(corner, 0.6)) {
      held = spot_at(point, none, at_rest) else panic("the point is on the ground")
      layout = layout_of(played, route_to(played, [0], held.place()), text_size)
      names = names_among(labels_shown(layout, held))
      expect spot_at(point, held, names)?.place() == held.place()
      expect names.all(name => name.place == held.place() or not name.area.has(point))
    }
  }
}

test "under any routes, bare ground means itself, but for the name at the head of the caption" {
  set_time_limit(120s)
  (game_number, text_size) = (each(0..3), each(small_text, large_text))
  played = some_games()[game_number]
  usual = labels_of(played, Routes {}, text_size).filter(label => label.style == :place_name)
  for routes in routes_in(played) {
    labels = labels_of(played, routes, text_size)
    names = names_among(labels)
    heads = names_among(labels.filter(label => label.style == :caption))
    for point in labels.map(label => middle_of(label.area)) {
      if usual.any(name => name.area.has(point)) { continue }
      if heads.any(head => head.area.has(point)) { continue }
      expect spot_at(point, none, names)?.place() == geometry.place_under(point)
    }
  }
}

test "from any name, and under any route, a mouse can reach each usual spot and no other" {
  set_time_limit(120s)
  (seed, text_size) = (each(28, 52, 71), each(small_text, large_text))
  played = Game(seed)
  usual = names_among(labels_of(played, Routes {}, text_size))
  for routes in routes_in(played) {
    chosen_alone = labels_of(played, Routes { chosen: routes.chosen }, text_size)
    chosen_depths = chosen_alone.filter(label => label.style == :feet)
    expected = usual.filter(name => chosen_depths.all(depth => not depth.area.overlaps(name.area)))
    layout = layout_of(played, routes, text_size)
    for held in names_among(labels_shown(layout, none)) {
      expect names_within_reach(layout, Spot.name(held)) == expected
    }
  }
}
