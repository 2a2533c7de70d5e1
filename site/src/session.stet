// The game that's being played, and the march that the player is considering.
import json
import storage
import ./paint/scene { Scene }
import ./presses { Press }
import ./rules/diary { Diary, Move }
import ./rules/game { Game }
import ./rules/grid { Place }
import ./rules/herd { Group }
import ./rules/quote
import ./rules/routine { March }

const first_valley = 71

live saved = storage.slot("winter-herd", Diary { seed: first_valley }, on.outside_change: load())

// `played` is always what the moves in `history` lead to.
var history = Diary { seed: first_valley }
pub var played = Game(first_valley)

// The rest of the save, if the rules refused one of its moves.
var unfollowed: List<Move> = []

// Whatever a handler does to the game, it saves. A reload would otherwise undo it.
tested claim @saved.value == Diary { ..@history, moves: @history.moves + @unfollowed }

// What the player has to be told about the save. It replaces the news until the next move.
pub var notice: Text? = none

// The map shows the route to a place that's pointed at, but only the chosen one can be marched to.
pub var pointed: Place? = none
pub var chosen: Place? = none
var chosen_team: List<Int> = [0]

// The last press that changed the game, and the last that brought up a cost on the map.
var moved_by: Press? = none
var priced_by: Press? = none

pub live team = @played.herd.team(@chosen_team)
pub live goal: Place = @chosen else @played.place
pub live offer = quote.offer(@played, @team, @goal)

// Yesterday's two places, and the day that they'd make behind today's team, unless it's refused.
pub live yesterday = routine.yesterday(@played, @history.moves)
pub live same_day = @yesterday.map(places => routine.plan(@played, @team, places)) else none

// `cue` goes up whenever the picture moves on to another scene.
pub var cue = 0
pub var playback: Scene? = none
pub live showing: Scene = @playback else scene.at_rest(@played, @team)

action play_back(scenes: List<Scene>) {
  restart if running

  for next in scenes {
    @playback = next
    @cue += 1
    await sleep(next.length)
  }

  @playback = none
  @cue += 1
}

task open { load() }

fn load() {
  resume(@saved.value)
  (followed, moves) = (@history.moves.size, @saved.value.moves)
  @unfollowed = moves[followed..]
  @notice = if @saved.is_unreadable {
    "The saved game couldn't be read, so this is a new one."
  } else if followed < moves.size {
    "The saved game could only be followed for {followed} of its {moves.size} moves."
  } else {
    none
  }
}

// Makes a change and saves it, but only once for a double click. A tab that has been asleep may
// have missed another's saves, and then it only catches up, since the change was meant for a game
// that has moved on.
fn change_game<E>(press: Press, change: fn() fails E) {
  if press.doubles(@moved_by) { return }
  @moved_by = press

  expected = copy @saved.value
  @saved.read_again()
  if @saved.value != expected {
    load()
    @notice = "The game had moved on in another tab. This is how it stands."
    return
  }

  change()

  // Another version of the page may be able to follow it. The slot does this for unreadable text.
  if not @unfollowed.is_empty() {
    _ = Storage.set(:local, "winter-herd.uncut", json.encode(expected))
  }

  @saved.set(@history)
  @unfollowed = []
  @notice = none
}

fn resume(take from: Diary) {
  @played = from.replay()
  @chosen_team = from.last_team()
  @history = from
  choose(none)
  play_back([])
}

fn make(move: Move) {
  move.make(edit @played)
  @history.moves.push(move)
  choose(none)
}

pub fn point_at(place: Place?) { @pointed = place }

pub fn choose(place: Place?) {
  @chosen = place
  @pointed = none
}

// The first click shows the cost, and a second on the same place pays it. A finger can't point, so
// unless pointing has already shown the cost, a double tap doesn't pay it.
pub fn click(place: Place?, press: Press) {
  if place is not none and place == @chosen {
    march(press)
  } else {
    if place != @pointed { @priced_by = press }
    choose(place)
  }
}

// A team is never empty, so its last member can't leave, and a group that has died out does
// nothing.
pub fn choose_team(members: [Int]) {
  if not members.is_empty() { @chosen_team = members }
}

pub fn choose_group(group: Group) { choose_team(@played.herd.members_of(group)) }

pub fn join_or_leave(number: Int) {
  others = @team.filter(member => member != number)
  choose_team(if @team.has(number) { others } else { others + [number] })
}

pub fn march(press: Press) {
  if press.doubles(@priced_by) { return }
  :quoted(agreed) = @offer else return
  change_game(press, () => play_back(make_march(March { team: @team, goal: @goal, quote: agreed })))
}

// The two marches are one change, so no save has the first without the second.
pub fn repeat_yesterday(press: Press) {
  day = copy @same_day else return
  change_game(press, () => {
    morning = make_march(day.morning)
    play_back(morning + make_march(day.dusk))
  })
}

// Returns the scenes that show it.
fn make_march(agreed: March) -> List<Scene> {
  // An animal that has taken over from the dead keeps the lead, as it would after a reload.
  choose_team(agreed.team)
  scenes = scene.of_march(@played, agreed.team, agreed.quote.path)
  make(diary.move_for(agreed.team, agreed.goal))
  scenes
}

pub fn pass_summer(press: Press) {
  if @played.phase != :spring { return }
  change_game(press, () => {
    play_back([])
    make(:summer)
  })
}

pub fn start_over(seed: Int, press: Press) { change_game(press, () => resume(Diary { seed })) }

pub fn retry_winter(press: Press) { change_game(press, () => resume(@history.back_to_autumn())) }
