// What a team pays to break trail, and how its members share that. This knows nothing of the map.
import ./bison { Kind }
import ./routes { Toll }

// The price of one step is the highest that any of these kinds would pay alone.
pub fn price(kinds: [Kind], depth: Int) -> Int? {
  claim (result is none) == (kinds.has(:calf) and depth > 0)
  claim if result is some(cost) {
    every kind in kinds { kind.breaking_cost(depth) is some(alone) and alone <= cost }
  }

  claim if result is some(cost) {
    if kinds.is_empty() {
      cost == 0
    } else {
      any kind in kinds { kind.breaking_cost(depth) == cost }
    }
  }

  var highest = 0
  for kind in kinds { highest = max(highest, try kind.breaking_cost(depth)) }
  highest
}

// What an animal can pay for breaking, and still have some fat after it has walked.
fn spare(fat: Int, stride: Size) -> Int {
  if fat > stride { fat - stride - 1 } else { 0 }
}

// A purse is the fat that one animal brings to the team, which is 0 if it isn't a member.
pub spec fn spare_between(purses: [Int], stride: Int) -> Int {
  purses.sum(fat => max(fat - stride - 1, 0))
}

pub fn can_bear(toll: Toll, purses: [Int]) -> Bool {
  claim result == (toll.breaking <= spare_between(purses, toll.stride))

  toll.breaking <= purses.sum(fat => spare(fat, toll.stride))
}

// Whether each that paid had the most when it paid its last, or was the earliest of those that did.
pub spec fn fattest_paid(shares: [Int], purses: [Int]) -> Bool {
  every payer, share in shares {
    every other, fat in purses {
      lead = (purses[payer] - share + 1) - (fat - shares[other])
      share == 0 or lead > 0 or (lead == 0 and payer < other)
    }
  }
}

// What each purse pays of the breaking. It's taken one fat at a time, from the one with the most.
pub fn shares(toll: Toll, purses: [Int]) -> List<Int> {
  require can_bear(toll, purses)
  claim result.size == purses.size and result.sum() == toll.breaking
  claim fattest_paid(result, purses)

  // None that pays dies of the breaking and the walk.
  claim every number, share in result {
    share == 0 or (share > 0 and purses[number] - share - toll.stride > 0)
  }

  var paid = List.filled(purses.size, 0)
  for _ in 0..toll.breaking {
    var fattest = 0
    for number, fat in purses {
      if fat - paid[number] > purses[fattest] - paid[fattest] { fattest = number }
    }

    paid[fattest] += 1
  }

  paid
}
