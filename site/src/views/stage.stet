// The canvas, and the loop that paints it.
import browser
import ../paint/painter { Painter }
import ../session

fn pixels_across(canvas: HTMLCanvasElement) -> Int {
  (F64(canvas.client_width) * window.device_pixel_ratio).to_int_clamped(300, 2160)
}

fn animate(canvas: HTMLCanvasElement) {
  pen = painter.fit(canvas, pixels_across(canvas)) else return
  less_motion = window.match_media("(prefers-reduced-motion: reduce)")
  var artist = Painter(), painted = (-1, 0)
  var last_frame = await Window.next_frame()
  loop {
    now = await Window.next_frame()
    pixels = pixels_across(canvas)
    if pixels != canvas.width { _ = painter.fit(canvas, pixels) }
    if painted != (session.cue, pixels) { artist.begin(session.showing, pixels) }
    painted = (session.cue, pixels)
    seconds = min(now - last_frame, 1000.0) / 1000.0
    if less_motion.matches {
      artist.settle(session.showing)
    } else {
      artist.advance(session.showing, seconds)
    }

    last_frame = now
    artist.paint(pen, session.showing)
  }
}

pub view Stage() {
  <canvas role="img" aria-label="The valley" on.mount={await animate(element)}></canvas>
}
