// The game's state, and the clock that drives it.
import ./rules/isles { Isle }
import ./rules/reign { Reign }

pub var isle = Isle.holm
pub var reign = Reign(Isle.holm.island())
