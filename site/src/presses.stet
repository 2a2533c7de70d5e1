// Telling the second half of a double click from a press of its own.

pub const double_click = 600ms
const double_key = 400ms

// A click, a tap or a key. Its time is the event's own, since a busy page may hear of it late.
pub type Press { time_ms: F64, is_click: Bool }

pub fn click(time_ms: F64) -> Press { Press { time_ms, is_click: true } }

pub fn key(time_ms: F64) -> Press { Press { time_ms, is_click: false } }

// Whether this came too soon after `earlier` for the player to have seen what that did.
pub fn Press.doubles(self, earlier: Press?) -> Bool {
  // Clicks up to half a second apart are a double click, and no presses 0.7 s apart are.
  claim if earlier is some(first) and first.is_click and @is_click {
    result or not (@time_ms - first.time_ms <= 500.0)
  }

  claim if result { earlier is some(first) and @time_ms - first.time_ms < 700.0 }

  first = earlier else return false
  limit = if first.is_click and @is_click { double_click } else { double_key }
  @time_ms - first.time_ms < F64(limit.ms())
}
