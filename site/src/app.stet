import widgets/tooltips
import ./news
import ./session
import ./views/calendar { Calendar }
import ./views/masthead { Masthead }
import ./views/new_valley { NewValley }
import ./views/orders { Orders }
import ./views/roster { Roster }
import ./views/seasons { Outcome }
import ./views/stage { Stage }

view Page() {
  var is_leaving = false

  <main class="game dark">
    <Masthead>
      <button class="ghost" on.click={@is_leaving = true}>"New valley"</button>
    </Masthead>
    <div class="valley">
      <Calendar/>
      <Stage/>
      <p class="news" role="status">{news.headline(session.played)}</p>
    </div>
    <div class="sidebar">
      if session.played.is_winter() {
        <Orders/>
      } else {
        <Outcome on.new_valley={@is_leaving = true}/>
      }
      <Roster/>
    </div>
    if @is_leaving { <NewValley on.close={@is_leaving = false}/> }
    <tooltips.Tooltips/>
  </main>
}
