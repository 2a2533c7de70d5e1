import widgets/tooltips
import ./news
import ./session
import ./views/calendar { Calendar }
import ./views/masthead { Masthead }
import ./views/orders { Orders }
import ./views/roster { Roster }
import ./views/stage { Stage }

view Page() {
  <main class="game dark">
    <Masthead/>
    <div class="valley">
      <Calendar/>
      <Stage/>
      <p class="news" role="status">{news.headline(session.played)}</p>
    </div>
    <div class="sidebar"><Orders/><Roster/></div>
    <tooltips.Tooltips/>
  </main>
}
