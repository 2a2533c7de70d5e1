// Keeps the map's canvas, and the ground that's painted behind it, in step with the scene, with the
// size of the window, and with the browser's resets of its graphics.
import browser
import ../paint/brush { Pen }
import ../paint/painter { Painter }
import ../playback

// When the browser resets its graphics, each canvas comes back blank, and its pen loses its scale.
var is_wiped = false

// Which scene's ground has been painted, and how many pixels wide.
data Backdrop { cue: Int, pixels: Int }

pub type Surface { canvas: HTMLCanvasElement, pub readonly pen: Pen, painted: Backdrop? = none }

pub fn open(canvas: HTMLCanvasElement, artist: Painter) -> Surface? {
  pen = try painter.fit(canvas, pixels_across(canvas))
  for each_canvas in [canvas] + artist.canvases() {
    each_canvas.on_contextrestored(_ => @is_wiped = true)
  }

  Surface { canvas, pen }
}

// Call this before painting each frame.
pub fn prepare(edit surface: Surface, edit artist: Painter) {
  pixels = pixels_across(surface.canvas)
  if pixels != surface.canvas.width or @is_wiped { _ = painter.fit(surface.canvas, pixels) }
  wanted = Backdrop { cue: playback.cue, pixels }
  if surface.painted != wanted {
    artist.begin(playback.showing, pixels)
  } else if @is_wiped {
    artist.paint_backdrop(playback.showing, pixels)
  }

  surface.painted = wanted
  @is_wiped = false
}

fn pixels_across(canvas: HTMLCanvasElement) -> Int {
  (F64(canvas.client_width) * window.device_pixel_ratio).to_int_clamped(300, 2160)
}
