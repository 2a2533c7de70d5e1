// The map: its canvas, its events, and the loop that paints it.
import browser
import ../moves
import ../paint/brush { Pen }
import ../paint/geometry { Point }
import ../paint/labels { Layout, Proposal }
import ../paint/marks
import ../paint/painter { Painter }
import ../playback
import ../pointer
import ../presses
import ../rules/grid { Place }
import ../rules/quote
import ../selection
import ../session
import ../spots
import ../words
import ./surface

live pointed_march = proposal_for(selection.pointed)
live chosen_march = proposal_for(selection.chosen)

fn proposal_for(place: Place?) -> Proposal? {
  goal = try place
  game = session.played
  if not game.is_winter() { return none }
  offer = quote.offer(game, selection.team, goal)
  caption = words.caption(game, selection.team, goal, offer)
  match offer {
    :quoted(found) => Proposal {
      goal,
      path: found.path,
      caption,
      is_perilous: not found.deaths.is_empty(),
    }
    :refused(reason) => Proposal { goal, path: none, caption, is_perilous: reason != :no_route }
  }
}

fn aim(event: PointerEvent) -> Place? {
  scale = geometry.width / event.width
  pointer.aim(Point { x: event.x * scale, y: event.y * scale })
}

fn animate(canvas: HTMLCanvasElement) {
  less_motion = window.match_media("(prefers-reduced-motion: reduce)")
  var artist = Painter()
  var map = surface.open(canvas, artist) else return
  var last_frame = await Window.next_frame()
  loop {
    now = await Window.next_frame()
    seconds = min(now - last_frame, 1000.0) / 1000.0
    last_frame = now

    surface.prepare(edit map, edit artist)
    if less_motion.matches {
      artist.settle(playback.showing)
    } else {
      artist.advance(playback.showing, seconds)
    }

    artist.paint(map.pen, playback.showing)
    layout = lay_out(map.pen, canvas.client_width)
    paint_marks(map.pen, layout, artist.time)
    pointer.follow(layout, @pointed_march is not none)
  }
}

fn lay_out(pen: Pen, screen_width: Int) -> Layout {
  labels.lay_out(
    playback.showing,
    session.played.valley,
    @chosen_march,
    @pointed_march,
    labels.text_size_at(F64(max(screen_width, 1))),
    (text, size) => { marks.measure(pen, text, size) },
  )
}

fn paint_marks(pen: Pen, layout: Layout, time: F64) {
  if @pointed_march is some(march) { marks.route(pen, march, false, time) }
  if @chosen_march is some(march) { marks.route(pen, march, true, time) }
  for label in spots.labels_shown(layout, pointer.held) { marks.label(pen, label) }
}

pub view Stage() {
  <canvas
    role="button"
    tabindex="0"
    aria-label="A map of the valley. The herd is at: {words.title(session.played, session.played.place)}."
    on.mount={await animate(element)}
    on.pointermove={if not event.touch { selection.point_at(aim(event)) }}
    on.pointerleave={selection.point_at(none)}
    on.keydown={
      if event.key is not ("Enter" | " ") { return }
      event.prevent_default()
      moves.march(presses.key(event) else return)
    }
    on.click={moves.click_map(aim(event), presses.click(event))}
  ></canvas>
}
