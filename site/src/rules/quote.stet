// What a march would cost, to be shown before it's made. A quote is read from the ledgers of a
// trial run, so there's no second set of sums that could disagree with the first.
import ./bison { Bison }
import ./fat { Reason }
import ./game { Game, Refusal }
import ./grid { Place }

// `lines` has the herd's gain or loss for each reason. `shares` has what each animal pays for
// breaking, and `fat_after` its fat at the end.
pub data Quote {
  path: List<Place>,
  lines: List<Line>,
  shares: List<Int>,
  fat_after: List<Int>,
  deaths: List<Text>,
}

pub data Line { key reason: Reason, change: Int }

pub fn Quote.total(self) -> Int {
  // This ties the figure that's shown to the sum in `offer`'s claim.
  claim result == @lines.sum(line => line.change)

  @lines.sum(line => line.change)
}

pub fn Quote.travel_cost(self) -> Int {
  -@lines.filter(line => line.reason is :breaking | :walking).sum(line => line.change)
}

pub fn Quote.has_grazing(self) -> Bool { @lines.any(line => line.reason == :grazing) }

pub type Offer = quoted(Quote) | refused(Refusal)

// The game as it would stand after the real march, for claims to compare with.
pub fn marched(game: Game, team: [Int], goal: Place) -> Game? {
  var played = copy game
  played.march(team, goal) catch _ { return none }
  played
}

spec fn listed(animals: [Bison], reason: Reason) -> Int {
  animals.sum(animal => animal.fat.listed(reason))
}

spec fn wealth(animals: [Bison]) -> Int { animals.sum(animal => animal.fat.amount) }

// Whether these are the lines for each reason under which the herd gains or loses, and no others.
spec fn is_bill(lines: [Line], before: [Bison], after: [Bison]) -> Bool {
  every line: Line {
    change = listed(after, line.reason) - listed(before, line.reason)
    lines.has(line) == (change != 0 and line.change == change)
  }
}

pub fn offer(game: Game, team: [Int], goal: Place) -> Offer {
  claim (result is :quoted(_)) == game.allows(team, goal)
  claim if result is :quoted(quote) { quote.path == game.plan(team, goal).path }

  // Each animal ends up with the fat that was shown.
  claim if result is :quoted(quote) and marched(game, team, goal) is some(played) {
    quote.fat_after == played.herd.animals.map(animal => animal.fat.amount)
  }

  // Each animal pays the share that was shown.
  claim if result is :quoted(quote) and marched(game, team, goal) is some(played) {
    quote.shares.size == game.herd.animals.size and every number, was in game.herd.animals {
      quote.shares[number]
        == was.fat.listed(:breaking) - played.herd.animals[number].fat.listed(:breaking)
    }
  }

  // Every death is named beforehand.
  claim if result is :quoted(quote) {
    every number, animal in game.herd.animals {
      if animal.fat.amount > 0 and quote.fat_after[number] == 0 { quote.deaths.has(animal.name) }
    }
  }

  // Each line of the bill is what the ledgers will show, and they add up to the herd's change in
  // fat.
  claim if result is :quoted(quote) and marched(game, team, goal) is some(played) {
    is_bill(quote.lines, game.herd.animals, played.herd.animals)
      and quote.lines.sum(line => line.change) == played.herd.wealth() - game.herd.wealth()
  }

  var trial = copy game
  journey = trial.march(team, goal) catch refusal { return :refused(refusal) }
  (before, after) = (game.herd.animals[..], trial.herd.animals[..])
  :quoted(Quote {
    path: journey.path,
    lines: bill(before, after),
    shares: shares(before, after),
    fat_after: after.map(animal => animal.fat.amount),
    deaths: deaths(before, after),
  })
}

fn bill(before: [Bison], after: [Bison]) -> List<Line> {
  proved require before.size == after.size
  proved require every number, animal in before { after[number].continues(animal) }
  claim is_bill(result, before, after)
  claim result.sum(line => line.change) == wealth(after) - wealth(before)

  var lines = Reason.all.map(reason => Line { reason, change: 0 })
  for number, animal in before {
    added = after[number].fat.entries[animal.fat.entries.size..]
    for done, entry in added {
      invariant every index, line in lines {
        reason = line.reason
        Int(reason) == index
          and line.change
            == listed(after[..number], reason)
              - listed(before[..number], reason)
              + added[..done].sum(it => if it.reason == reason { it.change } else { 0 })
      }

      invariant lines.sum(line => line.change)
        == wealth(after[..number]) - wealth(before[..number]) + added[..done].sum(it => it.change)

      lines[Int(entry.reason)].change += entry.change
    }
  }

  lines.retain(line => line.change != 0)
  lines
}

fn shares(before: [Bison], after: [Bison]) -> List<Int> {
  proved require before.size == after.size
  proved require every number, animal in before { after[number].continues(animal) }
  claim result.size == before.size and every number, was in before {
    result[number] == was.fat.listed(:breaking) - after[number].fat.listed(:breaking)
  }

  List.filled_by(before.size, number => {
    added = after[number].fat.entries[before[number].fat.entries.size..]
    -added.sum(entry => if entry.reason == :breaking { entry.change } else { 0 })
  })
}

fn deaths(before: [Bison], after: [Bison]) -> List<Text> {
  var names = List<Text>()
  for number, animal in before {
    if animal.is_alive() and not after[number].is_alive() { names.push(animal.name) }
  }

  names
}
