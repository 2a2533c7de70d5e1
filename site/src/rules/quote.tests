import ./fixtures { fat_of, plain_game }

test "a quote lists each cost of a morning" {
  :quoted(quote) = offer(plain_game(), [1], 2) else panic("the march was refused")
  expect quote.lines.map(line => (line.reason, line.change))
    == [(:breaking, -21), (:walking, -12), (:sweeping, -12), (:grazing, 50)]
  expect quote.total() == 5 and quote.travel_cost() == 33
}

test "every march does just what was quoted" (seed: u8, orders: List<(u8, u8, u8?)>) {
  set_time_limit(120s)
  var played = Game(seed)
  for (number, pick, partner) in orders {
    known = grid.places.filter(place => played.valley.known.has(place))
    goal = known[Int(pick) % known.size]
    var team: List<Int> = [Int(number) % 6]
    if partner is some(other) { team.push(Int(other) % 6) }
    :quoted(quote) = offer(played, team, goal) else continue
    (fat, heads) = (played.herd.total_fat(), played.herd.head_count())
    living = played.herd.animals.filter(animal => animal.is_alive()).map(animal => animal.name)
    paid_before = played.herd.animals.map(animal => animal.fat.total_for(:breaking))
    expect played.march(team, goal).path == quote.path
    for payer, animal in played.herd.animals {
      expect paid_before[payer] - animal.fat.total_for(:breaking) == quote.shares[payer]
    }

    expect fat_of(played) == quote.fat_after
    expect played.herd.total_fat() == fat + quote.total()
    expect played.herd.head_count() == heads - quote.deaths.size
    died = played.herd.animals.filter(animal => not animal.is_alive() and living.has(animal.name))
    expect died.map(animal => animal.name) == quote.deaths
  }
}
