// Places in valley 8.
import ../rules/grid { Place }

pub const old_kettle: Place = 71
pub const swan_flat: Place = 113
