// What a march would cost, to be shown before it's made. A quote is read from the ledgers of a
// trial run, so there's no second set of sums that could disagree with the first.
import ./fat { Reason }
import ./game { Game, Refusal }
import ./grid { Place }

// `lines` has the herd's gain or loss for each reason, and `fat_after` each animal's fat at the
// end.
pub data Quote { path: List<Place>, lines: List<Line>, fat_after: List<Int>, deaths: List<Text> }

pub data Line { key reason: Reason, change: Int }

pub fn Quote.total(self) -> Int { @lines.sum(line => line.change) }

pub fn Quote.travel_cost(self) -> Int {
  -@lines.filter(line => line.reason is :breaking | :walking).sum(line => line.change)
}

pub type Offer = quoted(Quote) | refused(Refusal)

pub fn offer(game: Game, leader: Int, goal: Place) -> Offer {
  var trial = copy game
  journey = trial.march(leader, goal) catch refusal { return :refused(refusal) }
  var lines = Reason.all.map(reason => Line { reason, change: 0 }), deaths = List<Text>()
  for number, before in game.herd.animals {
    after = trial.herd.animals[number]
    for entry in after.fat.entries[before.fat.entries.size..] {
      lines[Int(entry.reason)].change += entry.change
    }

    if before.is_alive() and not after.is_alive() { deaths.push(after.name) }
  }

  lines.retain(line => line.change != 0)
  fat_after = trial.herd.animals.map(animal => animal.fat.amount)
  :quoted(Quote { path: journey.path, lines, fat_after, deaths })
}
