import ./player

test "a replay gives the game that was played" {
  var played = Game(4), diary = Diary { seed: 4, moves: [:march(0, 43), :march(3, 69)] }
  played.march(0, 43)
  played.march(3, 69)
  expect diary.replay() == played
  expect diary.moves.size == 2 and diary.last_leader() == 3
}

test "a replay stops at a move that breaks the rules" {
  var diary = Diary {
    seed: 4,
    moves: [:march(0, 43), each(Move.summer, Move.march(-1, 69)), :march(0, 69)],
  }

  expect diary.replay().place == 43
  expect diary.moves == [:march(0, 43)]
}

test "going back to autumn keeps the earlier winters" {
  expect Diary { seed: 4, moves: [:march(0, 1)] }.back_to_autumn().moves.is_empty()
  moves: List<Move> = [:march(0, 1), :summer, :march(0, 2), :summer, :march(0, 3)]
  expect Diary { seed: 4, moves }.back_to_autumn().moves == moves[..4]
}

test "a whole game comes back from its saved text, with every move" {
  set_time_limit(120s)
  var loaded = json.decode<Diary>(json.encode(player.diary_of(4, 5 * 33)))
  expect loaded.replay() == player.play_out(4, it => player.choose_goal(it))
  expect loaded.moves.size == 5 * 33
}
