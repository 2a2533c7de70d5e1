// Puts the layers of the picture together, a frame at a time.
import browser
import ./air { Air }
import ./animals
import ./brush { Pen }
import ./geometry { center, height, width }
import ./ground
import ./scene { Scene }

const fade_seconds = 0.6

// The ground is painted once for each scene, on a canvas of its own, and fades in over the last.
pub type Painter {
  backdrop: HTMLCanvasElement,
  last_backdrop: HTMLCanvasElement,
  pub readonly time: F64 = 0.0,
  scene_time: F64 = 0.0,
  air: Air = Air {},
  blown: F64 = 0.0,
}

pub fn Painter.new() -> Painter {
  Painter {
    backdrop: document.create_element("canvas"),
    last_backdrop: document.create_element("canvas"),
  }
}

// Wipes a canvas, makes it this many pixels wide, and returns a pen that works in the picture's
// units.
pub fn fit(canvas: HTMLCanvasElement, pixels: Int) -> Pen? {
  scale = F64(pixels) / width
  canvas.width = pixels
  canvas.height = (height * scale).floor()
  pen = try canvas.get_context("2d")
  pen.scale(scale, F64(canvas.height) / height)
  pen
}

pub fn Painter.begin(edit self, scene: Scene, pixels: Int) {
  (@backdrop, @last_backdrop) = (@last_backdrop, @backdrop)
  @scene_time = 0.0
  @paint_backdrop(scene, pixels)
}

// The canvases that the ground is kept on.
pub fn Painter.canvases(self) -> List<HTMLCanvasElement> { [@backdrop, @last_backdrop] }

pub fn Painter.paint_backdrop(self, scene: Scene, pixels: Int) {
  pen = fit(@backdrop, pixels) else return
  if scene.is_spring {
    ground.paint_spring(pen, scene.valley)
  } else {
    ground.paint_winter(pen, scene.valley, scene.pasture)
  }
}

pub fn Painter.advance(edit self, scene: Scene, seconds: F64) {
  @time += seconds
  @scene_time += seconds
  @air.drift_toward(air.of_scene(scene), min(3.5 * seconds, 1.0))
  @blown += seconds * (0.01 + 0.7 * @air.wind)
}

// Skips to how the scene ends, for someone who has asked for less motion.
pub fn Painter.settle(edit self, scene: Scene) {
  @scene_time = fade_seconds + F64(scene.length.ms()) / 1000.0
  @air = air.of_scene(scene)
}

pub fn Painter.paint(self, pen: Pen, scene: Scene) {
  pen.clear_rect(0, 0, width, height)
  air.sky(pen, @air, @time)
  @paint_ground(pen)
  @paint_herd(pen, scene)
  air.light(pen, @air, scene.valley, @time)
  if not scene.is_spring { air.snowfall(pen, @air, @time, @blown) }
}

fn Painter.paint_ground(self, pen: Pen) {
  if @scene_time < fade_seconds { pen.draw_image(@last_backdrop, 0, 0, width, height) }
  pen.global_alpha = min(@scene_time / fade_seconds, 1.0)
  pen.draw_image(@backdrop, 0, 0, width, height)
  pen.global_alpha = 1.0
}

fn Painter.paint_herd(self, pen: Pen, scene: Scene) {
  progress = min(1000.0 * @scene_time / F64(max(scene.length.ms(), 1)), 1.0)
  count = scene.cast.size
  fresh_trail(pen, scene, animals.progress_of(0, count, scene.path.size - 1, progress))
  figures = scene.cast.map(actor => animals.figure(actor, count, scene.path, progress, scene.pose))
  animals.paint(pen, figures, @time)
}

// The trench that opens behind the leader.
fn fresh_trail(pen: Pen, scene: Scene, part: F64) {
  walked = animals.leading_part(scene.path.map(place => center(place)), part)
  var dug = List<Int>()
  for step in 1..walked.size {
    if scene.valley.snow.depth_between(scene.valley.land, scene.path[step - 1], scene.path[step])
        > 0 {
      dug.push(step)
    }
  }

  for step in dug { ground.trail_bank(pen, walked[step - 1..step + 1], 0) }
  for step in dug { ground.trail_floor(pen, walked[step - 1..step + 1], 0) }
}
