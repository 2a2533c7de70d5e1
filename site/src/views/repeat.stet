// The button that makes yesterday's two marches again.
import icons { Icon }
import ../moves
import ../presses
import ../rules/routine { Routine }
import ../selection
import ../session
import ../words
import ./change { Change }

pub view Repeat(places: Routine) {
  live deaths: List<Text> = selection.same_day?.deaths() else []

  <button
    id="repeat"
    class="plain"
    class.deadly={not @deaths.is_empty()}
    disabled={selection.same_day is none}
    on.keydown.enter={presses.stop_if_held(event)}
    on.click={moves.repeat_yesterday(presses.click(event))}
  >
    <Icon name={icons.repeat}/>
    <span>
      <strong>"Same as yesterday"</strong>
      <small>
        "{words.title(session.played, places.morning)}, then {words.title(session.played, places.night)}"
        if not @deaths.is_empty() {
          ". " <span class="peril">"{words.join_names(@deaths)} would die."</span>
        }
      </small>
    </span>
    if selection.same_day is some(day) {
      <Change amount={day.total()}/>
    } else {
      <b class="muted">"can't"</b>
    }
  </button>
}
