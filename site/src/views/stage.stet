// The canvas, the pointer on it, and the loop that paints it.
import browser
import ../moves
import ../paint/brush { Pen }
import ../paint/geometry { Point }
import ../paint/labels { Label, Proposal, Spot }
import ../paint/marks
import ../paint/painter { Painter }
import ../playback
import ../presses
import ../rules/grid { Place }
import ../rules/quote
import ../selection
import ../session
import ../words

live pointed_march = proposal_for(selection.pointed)
live chosen_march = proposal_for(selection.chosen)

// Where the names were in the last frame, where they'd have been with no route on the map, and the
// spot that the pointer was last on.
var names: List<Spot> = []
var usual_spots: List<Spot> = []
var held: Spot? = none

// When the browser resets its graphics, each canvas comes back blank, and its pen loses its scale.
var is_wiped = false

// A spot is held while its route is shown, and then for the rest of a double click.
task let_go {
  run while @held is some(spot)
    and spot.place != selection.pointed
    and spot.place != selection.chosen

  await sleep(presses.double_click)
  @held = none
}

// A march, or a new size of map, may move a name for good. Its old spot then lasts only for the
// rest of a double click, even if that has brought up its route again.
task let_go_of_old_spot {
  restart on playback.cue, @usual_spots

  await sleep(presses.double_click)
  spot = copy @held else return
  if not spot.is_name() or @names.has(spot) or @usual_spots.has(spot) { return }
  @held = none
  if selection.pointed == spot.place { selection.point_at(none) }
}

fn proposal_for(place: Place?) -> Proposal? {
  goal = try place
  game = session.played
  if not game.is_winter() { return none }
  offer = quote.offer(game, selection.team, goal)
  caption = words.caption(game, selection.team, goal, offer)
  match offer {
    :quoted(found) => Proposal {
      goal,
      path: found.path,
      caption,
      is_perilous: not found.deaths.is_empty(),
    }
    :refused(reason) => Proposal { goal, path: [], caption, is_perilous: reason != :no_route }
  }
}

fn aim(event: PointerEvent) -> Place? {
  scale = geometry.width / event.width
  @held = labels.spot_at(Point { x: event.x * scale, y: event.y * scale }, @held, @names)
  @held?.place
}

fn pixels_across(canvas: HTMLCanvasElement) -> Int {
  (F64(canvas.client_width) * window.device_pixel_ratio).to_int_clamped(300, 2160)
}

fn animate(canvas: HTMLCanvasElement) {
  pen = painter.fit(canvas, pixels_across(canvas)) else return
  less_motion = window.match_media("(prefers-reduced-motion: reduce)")
  var artist = Painter(), painted = (-1, 0)
  for surface in [canvas] + artist.canvases() { surface.on_contextrestored(_ => @is_wiped = true) }
  var last_frame = await Window.next_frame()
  loop {
    now = await Window.next_frame()
    seconds = min(now - last_frame, 1000.0) / 1000.0
    last_frame = now

    pixels = pixels_across(canvas)
    if pixels != canvas.width or @is_wiped { _ = painter.fit(canvas, pixels) }
    if painted != (playback.cue, pixels) {
      artist.begin(playback.showing, pixels)
    } else if @is_wiped {
      artist.paint_backdrop(playback.showing, pixels)
    }

    (painted, @is_wiped) = ((playback.cue, pixels), false)

    if less_motion.matches {
      artist.settle(playback.showing)
    } else {
      artist.advance(playback.showing, seconds)
    }

    artist.paint(pen, playback.showing)
    paint_marks(pen, F64(max(canvas.client_width, 1)), artist.time)
  }
}

fn paint_marks(pen: Pen, screen_width: F64, time: F64) {
  text_size = max(14.0, 9.0 * geometry.width / screen_width)
  if @pointed_march is some(march) { marks.route(pen, march, false, time) }
  if @chosen_march is some(march) { marks.route(pen, march, true, time) }
  shown = labels_with([@chosen_march, @pointed_march], @held, pen, text_size)
  for label in shown { marks.label(pen, label) }
  @names = names_among(shown, pen)
  @usual_spots = names_among(labels_with([], none, pen, text_size), pen)
  if @pointed_march is none { return }
  @names += labels.names_within_reach(
    playback.showing,
    session.played.valley,
    @chosen_march,
    text_size,
    (text, size) => { marks.measure(pen, text, size) },
    @held,
  )
}

fn names_among(shown: [Label], pen: Pen) -> List<Spot> {
  labels.names_among(shown, (text, size) => { marks.measure(pen, text, size) })
}

fn labels_with(marches: [Proposal?], kept_clear: Spot?, pen: Pen, text_size: F64) -> List<Label> {
  labels.lay_out(
    playback.showing,
    session.played.valley,
    marches.filter_map(march => march),
    text_size,
    (text, size) => { marks.measure(pen, text, size) },
    held: kept_clear,
  )
}

pub view Stage() {
  <canvas
    role="button"
    tabindex="0"
    aria-label="A map of the valley. The herd is at: {words.title(session.played, session.played.place)}."
    on.mount={await animate(element)}
    on.pointermove={if not event.touch { selection.point_at(aim(event)) }}
    on.pointerleave={selection.point_at(none)}
    on.keydown={
      if event.key is not ("Enter" | " ") { return }
      event.prevent_default()
      moves.march(presses.key(event) else return)
    }
    on.click={moves.click_map(aim(event), presses.click(event))}
  ></canvas>
}
