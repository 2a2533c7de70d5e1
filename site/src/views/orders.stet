// The panel in which a march is chosen, priced and made.
import icons { Icon }
import ../moves
import ../presses
import ../rules/choices { Choice }
import ../rules/quote { Quote }
import ../selection
import ../session
import ../words
import ./change { Change }

pub view Orders() {
  live shortlist = choices.shortlist(session.played, selection.team)
  live leader_name = words.leader(session.played, selection.team)
  live is_deadly = selection.offer is :quoted(quote) and not quote.deaths.is_empty()

  <section class="orders panel" aria-labelledby="question">
    <h2 id="question">
      if session.played.phase == :morning {
        <Icon name={icons.sunrise}/> "Where will the herd graze?"
      } else {
        <Icon name={icons.moon_star}/> "Where will the herd sleep?"
      }
    </h2>
    <div class="choices">
      for choice in @shortlist { <Suggestion choice={choice}/> }
    </div>
    <div class="bill" aria-live="polite">
      <h3>
        <span>{words.title(session.played, selection.goal)}</span>
        <small>{words.prospect(session.played, selection.goal, selection.offer)}</small>
      </h3>
      match selection.offer {
        :quoted(quote) => <Bill quote={quote} leader_name={@leader_name}/>
        :refused(reason) => <p class="peril">
          {words.refusal(session.played, selection.team, reason)}
        </p>
      }
    </div>
    <button
      id="march"
      class="primary"
      class.deadly={@is_deadly}
      disabled={selection.offer is :refused(_)}
      on.click={moves.march(presses.click(event))}
    >
      {words.order(session.played.phase, selection.offer)}
    </button>
  </section>
}

view Suggestion(choice: Choice) {
  live title = if choice.place == session.played.place {
    "Stay here"
  } else {
    words.title(session.played, choice.place)
  }

  live ground = session.played.valley.ground(choice.place)

  <button
    class="plain choice {@ground.name}"
    aria-pressed={choice.place == selection.goal}
    on.click={selection.choose(choice.place)}
    on.pointerenter={if not event.touch { selection.point_at(choice.place) }}
    on.pointerleave={selection.point_at(none)}
  >
    match @ground {
      :meadow => <Icon name={icons.wheat}/>
      :vent => <Icon name={icons.flame}/>
      :pines => <Icon name={icons.tree_pine}/>
      else => <Icon name={icons.snowflake}/>
    }
    <strong>{@title}</strong>
    if choice.death_count() > 0 {
      <small><span class="loss">"{choice.death_count()} would die"</span></small>
    } else {
      <small>{words.prospect(session.played, choice.place, choice.offer)}</small>
    }
    if choice.total() is some(total) {
      <Change amount={total}/>
    } else {
      <b class="muted">"can't"</b>
    }
  </button>
}

view Bill(quote: Quote, leader_name: Str) {
  <dl>
    for line in quote.lines {
      <div>
        <dt>
          match line.reason {
            :breaking => "{leader_name} breaks trail"
            :walking => "Walking {(quote.path.size - 1).with_noun("step", "steps")}"
            else => "{line.reason.label}"
          }
        </dt>
        <dd><Change amount={line.change}/></dd>
      </div>
    }
    <div class="total"><dt>"The herd's fat"</dt><dd><Change amount={quote.total()}/></dd></div>
  </dl>
  if not quote.deaths.is_empty() {
    <p class="peril">"{words.join_names(quote.deaths)} would die."</p>
  }
}
