// A game is saved as the moves that were made, so whatever is loaded has kept to the rules.
import json { Json }
import ./game { Game }
import ./grid { Place }

pub type Move = march(leader: Int, goal: Place) | summer | team_march(team: List<Int>, goal: Place)
pub Move is Json

// The move that records a march. A team of one is saved as it was before there were teams, so an
// older page can still read it.
pub fn move_for(team: [Int], goal: Place) -> Move {
  if team is [leader] { :march(leader, goal) } else { :team_march(team, goal) }
}

pub data Diary { seed: Int, moves: List<Move> = [] }
pub Diary is Json

pub fn Move.make(self, edit played: Game) {
  match self {
    :march(leader, goal) => { played.march([leader], goal) }
    :team_march(team, goal) => { played.march(team, goal) }
    :summer => played.pass_summer()
  }
}

pub fn Move.goal(self) -> Place? {
  match self {
    :march(_, goal) | :team_march(_, goal) => goal
    :summer => none
  }
}

// Plays the moves again. If one is refused, the diary is cut short there.
pub fn Diary.replay(edit self) -> Game {
  var played = Game(@seed), made = 0
  for move in @moves {
    move.make(edit played) catch _ { break }
    made += 1
  }

  @moves.truncate(made)
  played
}

pub fn Diary.last_team(self) -> List<Int> {
  for move in reverse @moves {
    if move is :march(leader, _) { return [leader] }
    if move is :team_march(team, _) { return team }
  }

  [0]
}

// The diary as it stood when this winter began.
pub fn Diary.back_to_autumn(self) -> Diary {
  claim result.seed == @seed and result.moves.is_prefix_of(@moves)

  // No earlier winter is lost, and no march of this one is kept.
  claim every index in result.moves.size..@moves.size { @moves[index] != :summer }
  claim result.moves.is_empty() or result.moves.last() == :summer

  last_summer = @moves.find_last_where(move => move == :summer) else -1
  Diary { ..self, moves: @moves[..last_summer + 1] }
}
