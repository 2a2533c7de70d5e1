// Telling a press of its own from the second half of a double click, and from a key that's held
// down. moves.stet says what a double click may not do.

pub const double_click = 600ms
const double_key = 400ms

// A click, a tap or a key. Its time is the event's own, since a busy page may hear of it late.
pub type Press { time_ms: F64, is_click: Bool }

pub fn click(event: PointerEvent) -> Press { Press { time_ms: event.time_stamp, is_click: true } }

// A held key is one press, so this is none for its repeats.
pub fn key(event: KeyEvent) -> Press? {
  if stop_if_held(event) { none } else { Press { time_ms: event.time_stamp, is_click: false } }
}

// Returns whether this is a held key's repeat. If so, the browser is kept from acting on it, since
// each repeat of Enter would click the focused button again.
pub fn stop_if_held(event: KeyEvent) -> ignorable Bool {
  if event.repeat { event.prevent_default() }
  event.repeat
}

// Whether this came too soon after `earlier` for the player to have seen what that did.
pub fn Press.doubles(self, earlier: Press?) -> Bool {
  // Clicks up to half a second apart are a double click, and no presses 0.7 s apart are.
  claim if earlier is some(first) and first.is_click and @is_click {
    result or not (@time_ms - first.time_ms <= 500.0)
  }

  claim if result { earlier is some(first) and @time_ms - first.time_ms < 700.0 }

  first = earlier else return false
  limit = if first.is_click and @is_click { double_click } else { double_key }
  @time_ms - first.time_ms < F64(limit.ms())
}
