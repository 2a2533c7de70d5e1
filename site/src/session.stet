// The game that's being played.
import ./rules/game { Game }

pub var played = Game(4)
