import ../rules/fixtures { plain_game }

test "a storm gathers at dusk, and breaks at night" {
  stormy = Scene { ..scene.at_rest(plain_game(), [0]), weather: :storm }
  expect scene.Hour.all.map(hour => of_scene(Scene { ..stormy, hour }).storm) == [0.0, 0.25, 1.0]
}
