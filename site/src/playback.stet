// The scene that the map is showing. A move is made at once, and then played back here.
import ./paint/scene { Scene }
import ./selection
import ./session

// `cue` goes up whenever the picture moves on to another scene.
pub var cue = 0
var playing: Scene? = none
pub live showing: Scene = @playing else scene.at_rest(session.played, selection.team)

// Shows each scene for its length, and then the game at rest.
pub action play(scenes: List<Scene>) {
  restart if running

  for next in scenes {
    @playing = next
    @cue += 1
    await sleep(next.length)
  }

  @playing = none
  @cue += 1
}
