// The game that's being played, and its save. Every change to the one is written to the other.
import json
import storage
import ./paint/scene { Scene }
import ./playback
import ./rules/diary { Diary, Move }
import ./rules/game { Game }
import ./rules/routine { March }
import ./selection

const first_valley = 71

live saved = storage.slot("winter-herd", Diary { seed: first_valley }, on.outside_change: load())

// `played` is always what the moves in `history` lead to.
var history = Diary { seed: first_valley }
pub var played = Game(first_valley)

// The rest of the save, if the rules refused one of its moves.
var unfollowed: List<Move> = []

// Whatever a handler does to the game, it saves. A reload would otherwise undo it.
tested claim @saved.value == Diary { ..@history, moves: @history.moves + @unfollowed }

// What the player has to be told about the save. It replaces the news until the next move.
pub var notice: Text? = none

pub live yesterday = routine.yesterday(@played, @history.moves)

task open { load() }

fn load() {
  resume(@saved.value)
  (followed, moves) = (@history.moves.size, @saved.value.moves)
  @unfollowed = moves[followed..]
  @notice = if @saved.is_unreadable {
    "The saved game couldn't be read, so this is a new one."
  } else if followed < moves.size {
    "The saved game could only be followed for {followed} of its {moves.size} moves."
  } else {
    none
  }
}

// Makes a change and saves it. A tab that has been asleep may have missed another's saves, and then
// it only catches up, since the change was meant for a game that has moved on.
fn change_game<E>(change: fn() fails E) {
  expected = copy @saved.value
  @saved.read_again()
  if @saved.value != expected {
    load()
    @notice = "The game had moved on in another tab. This is how it stands."
    return
  }

  change()

  // Another version of the page may be able to follow it. The slot does this for unreadable text.
  if not @unfollowed.is_empty() {
    _ = Storage.set(:local, "winter-herd.uncut", json.encode(expected))
  }

  @saved.set(@history)
  @unfollowed = []
  @notice = none
}

fn resume(take from: Diary) {
  @played = from.replay()
  selection.choose_team(from.last_team())
  @history = from
  selection.choose(none)
  playback.play([])
}

fn make(move: Move) {
  move.make(edit @played)
  @history.moves.push(move)
  selection.choose(none)
}

// The marches are one change, so no save has a repeated day's first without its second.
pub fn make_marches(marches: [March]) {
  change_game(() => {
    var scenes = List<Scene>()
    for march in marches {
      // An animal that has taken over from the dead keeps the lead, as it would after a reload.
      selection.choose_team(march.team)
      scenes += scene.of_march(@played, march.team, march.quote.path)
      make(diary.move_for(march.team, march.goal))
    }

    playback.play(scenes)
  })
}

pub fn pass_summer() {
  change_game(() => {
    playback.play([])
    make(:summer)
  })
}

pub fn start_over(seed: Int) { change_game(() => resume(Diary { seed })) }

pub fn retry_winter() { change_game(() => resume(@history.back_to_autumn())) }
