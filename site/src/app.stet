import widgets/tooltips
import ./views/orders { Orders }
import ./views/roster { Roster }
import ./views/stage { Stage }

view Page() {
  <main class="game dark">
    <header class="masthead"><h1>"The Winter Herd"</h1></header>
    <div class="valley"><Stage/></div>
    <div class="sidebar"><Orders/><Roster/></div>
    <tooltips.Tooltips/>
  </main>
}
