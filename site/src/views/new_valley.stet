// The dialog that starts a new game.
import widgets/dialog
import ../moves
import ../presses { Press }
import ../session

const last_valley = 99_999

type ValleyNumber = Int where 1 <= it <= last_valley, "Choose a number from 1 to 99999."

pub view NewValley(on.close) {
  var number: ValleyNumber? = 1 + Random.below(last_valley)

  fn begin(press: Press) {
    moves.start_over(@number else return, press)
    on.close()
  }

  <dialog.Dialog aria-label="A new valley" style.max-width="26rem" on.close={on.close()}>
    <form>
      <h2>"A new valley"</h2>
      <p>
        "This ends your game in valley {session.played.seed}. A number always gives the same land and weather, so you can race a friend."
      </p>
      <label>"Valley number" <input inputmode="numeric" value={edit @number}/></label>
      <footer>
        <button type="button" on.click={on.close()}>"Cancel"</button>
        // A submit doesn't say when it happened, and Enter in the field clicks this too.
        <button
          class="primary"
          disabled={@number is none}
          on.click.prevent={begin(presses.click(event))}
        >
          "Start"
        </button>
      </footer>
    </form>
  </dialog.Dialog>
}
