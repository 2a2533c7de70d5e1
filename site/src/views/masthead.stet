// The title, the date, and how the herd stands.
import ../rules/game { winters }
import ../rules/herd { fat_per_calf }
import ../rules/weather { winter_days }
import ../session

pub view Masthead(children: view()) {
  live played = session.played

  <header class="masthead">
    <h1>"The Winter Herd"</h1>
    <dl>
      <div><dt>"Winter"</dt><dd>"{@played.date.winter}" <small>" of {winters}"</small></dd></div>
      <div><dt>"Day"</dt><dd>"{@played.date.day}" <small>" of {winter_days}"</small></dd></div>
      <div><dt>"Bison"</dt><dd>"{@played.herd.head_count()}"</dd></div>
      <div><dt>"Fat"</dt><dd>"{@played.herd.total_fat()}"</dd></div>
      <div
        class="calves"
        tabindex="0"
        hidden={@played.phase == :finished}
        data-tip="In spring, every {fat_per_calf} fat becomes a calf. {@played.herd.carried_over} is carried over from last spring."
      >
        <dt>"Worth"</dt>
        <dd>{@played.herd.calves_due().with_noun("calf", "calves")}</dd>
      </div>
    </dl>
    <div class="buttons">children()</div>
  </header>
}
