// The Winter Herd. The rules are in rules/, the picture in paint/, and the panels in views/.
import widgets/shortcuts
import widgets/tooltips
import ./keys
import ./news
import ./session
import ./views/calendar { Calendar }
import ./views/help { Help }
import ./views/masthead { Masthead }
import ./views/new_valley { NewValley }
import ./views/orders { Orders }
import ./views/repeat { Repeat }
import ./views/roster { Roster }
import ./views/seasons { Outcome }
import ./views/stage { Stage }

// No handler writes over a save that it hasn't just read.
claim never uses Storage.set except [session.change_game]

type Sheet = help | new_valley

view Page() {
  var sheet: Sheet? = none
  var listener = shortcuts.Listener()

  <main
    class="game dark"
    on.keydown={
      if @listener.press(event, keys.commands) is some(pressed) { keys.run(pressed, event) }
    }
  >
    <Masthead>
      <button class="ghost" on.click={@sheet = :help}>"How to play"</button>
      <button class="ghost" on.click={@sheet = :new_valley}>"New valley"</button>
    </Masthead>
    <div class="valley">
      <Calendar/>
      <Stage/>
      <div class="under-map">
        if session.yesterday is some(places) { <Repeat places={places}/> }
        <p class="news" role="status">{session.notice else news.headline(session.played)}</p>
      </div>
    </div>
    <div class="sidebar">
      if session.played.is_winter() {
        <Orders/>
      } else {
        <Outcome on.new_valley={@sheet = :new_valley}/>
      }
      <Roster/>
    </div>
    if @sheet == :help { <Help on.close={@sheet = none}/> }
    if @sheet == :new_valley { <NewValley on.close={@sheet = none}/> }
    <tooltips.Tooltips/>
  </main>
}
