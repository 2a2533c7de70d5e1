// An animal's fat, which is the valley's only money, and the ledger that accounts for it.

pub data Date { winter: Int, day: Int }

pub table Reason | label: Str {
  summer         | "Summer grazing"
  breaking       | "Breaking trail"
  walking        | "Walking"
  sweeping       | "Sweeping snow"
  grazing        | "Grazing"
  cold           | "Night's cold"
  calving        | "Given to calves"
}

pub data Entry { date: Date, reason: Reason, change: Int }

// Other files can't write these fields, so no fat can come or go without an entry.
pub type Fat { pub readonly amount: Int, pub readonly entries: List<Entry> }
  claim @amount >= 0
  claim @amount == @entries.sum(entry => entry.change)
  claim every method { (old @entries).is_prefix_of(@entries) }

pub fn Fat.new() -> Fat { Fat { amount: 0, entries: [] } }

// All that the ledger lists under one reason. A loss is negative.
pub spec fn Fat.listed(self, reason: Reason) -> Int {
  @entries.sum(entry => if entry.reason == reason { entry.change } else { 0 })
}

// Whether this is `earlier` after one change, which is listed under this reason and no other.
pub spec fn Fat.follows(self, earlier: Fat, change: Int, reason: Reason) -> Bool {
  @amount == earlier.amount + change and every other: Reason {
    @listed(other) == earlier.listed(other) + (if other == reason { change } else { 0 })
  }
}

pub fn Fat.gain(edit self, gained: Int, reason: Reason, date: Date) {
  require gained >= 0
  claim @follows(old self, gained, reason)
  claim if gained == 0 { identical(self, old self) }
  claim if gained > 0 {
    @entries == old @entries + [Entry { date, reason, change: gained }]
  }

  if gained == 0 { return }
  @amount += gained
  @entries.push(Entry { date, reason, change: gained })
}

// There's no credit. A cost that's too great takes what there is, and that's what is listed.
pub fn Fat.spend(edit self, cost: Int, reason: Reason, date: Date) {
  require cost >= 0
  claim @follows(old self, -min(cost, old @amount), reason)
  claim if @amount == old @amount { identical(self, old self) }
  claim if @amount < old @amount {
    @entries == old @entries + [Entry { date, reason, change: -min(cost, old @amount) }]
  }

  paid = min(cost, @amount)
  if paid == 0 { return }
  @amount -= paid
  @entries.push(Entry { date, reason, change: -paid })
}

// The amount as it stood after each entry.
pub fn Fat.balances(self) -> List<Int> {
  var balances = List<Int>()
  for entry in @entries { balances.push((balances.last() else 0) + entry.change) }
  balances
}

pub fn Fat.total_for(self, reason: Reason) -> Int {
  claim result == @listed(reason)

  @entries.filter(entry => entry.reason == reason).sum(entry => entry.change)
}
