// A winter's nights, and what each costs an animal that sleeps through it.
import random
import ./land { Ground }

pub const winter_days = 16

pub table Weather | label: Str   | at_vent: Size | in_pines: Size | in_open: Size {
  calm            | "Calm"       | 7             | 10             | 11
  wind            | "Wind"       | 7             | 11             | 15
  frost           | "Deep frost" | 8             | 15             | 19
  storm           | "Storm"      | 10            | 17             | 27
}

pub fn Weather.cold(self, ground: Ground) -> Size {
  claim ground == :vent or result > @at_vent

  match ground {
    :vent => @at_vent
    :pines => @in_pines
    else => @in_open
  }
}

// The weather of each night. Later winters have more storms, and fewer calm nights.
pub fn forecast(seed: Int, winter: Int) -> List<Weather> {
  claim result.size == winter_days

  var rng = random.stream(seed, winter)
  var nights = List.filled_by(winter_days, _ => {
    if rng.below(10) >= winter + 4 {
      Weather.calm
    } else if rng.below(2) == 0 {
      :wind
    } else {
      :frost
    }
  })

  earliest_storms: List<Int> = if winter < 4 { [3, 8, 13] } else { [2, 6, 10, 13] }
  for night in earliest_storms { nights[night + rng.below(2)] = :storm }
  nights
}
