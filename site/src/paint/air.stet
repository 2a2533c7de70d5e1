// The sky, the light, the steam and the falling snow.
import browser
import ../rules/grid { Place }
import ../rules/valley { Valley }
import ./brush { Pen }
import ./geometry { Point, center, height, horizon, noise, width }
import ./scene { Scene }

// How much there is of each thing in the air, from 0 to 1.
pub data Air {
  dusk: F64 = 0.0,
  night: F64 = 0.0,
  wind: F64 = 0.0,
  storm: F64 = 0.0,
  aurora: F64 = 0.0,
}

pub fn of_scene(scene: Scene) -> Air {
  // At dusk, the night's weather is only beginning.
  (light, force) = match scene.hour {
    :day => (Air {}, 0.0)
    :dusk => (Air { dusk: 1.0 }, 0.25)
    :night => (Air { night: 1.0 }, 1.0)
  }

  match scene.weather {
    :calm => light
    :wind => Air { ..light, wind: force }
    :frost => Air { ..light, aurora: force }
    :storm => Air { ..light, wind: force, storm: force }
  }
}

pub fn Air.drift_toward(edit self, target: Air, part: F64) {
  @dusk += (target.dusk - @dusk) * part
  @night += (target.night - @night) * part
  @wind += (target.wind - @wind) * part
  @storm += (target.storm - @storm) * part
  @aurora += (target.aurora - @aurora) * part
}

pub fn sky(pen: Pen, air: Air, time: F64) {
  wash_sky(pen, "#6ea3da", "#dcebf7", 1.0)
  brush.haze(pen, Point { x: 190.0, y: 46.0 }, 70.0, 70.0, "255 250 226", 1.0)
  wash_sky(pen, "#5d5c9e", "#ffb985", air.dusk + air.night)
  wash_sky(pen, "#101a44", "#3c5590", air.night)
  if air.night < 0.02 { return }
  for index in 0..70 {
    star = Point { x: width * noise(index, 1), y: 100.0 * noise(index, 2) }
    brush.oval(pen, star, 1.1, 1.1, "rgb(255 255 255 / {air.night.to_fixed(2)})")
  }

  for index in 0..40 {
    sway = (F64(index) / 4.0 + 1.5 * time).sin()
    brush.haze(
      pen,
      Point { x: 28.0 * F64(index), y: 36.0 + 16.0 * sway },
      30.0,
      44.0,
      "90 255 180",
      0.6 * air.aurora,
    )
  }
}

fn wash_sky(pen: Pen, top: Str, bottom: Str, opacity: F64) {
  wash = pen.create_linear_gradient(0, 0, 0, horizon - 30.0)
  wash.add_color_stop(0, top)
  wash.add_color_stop(1, bottom)
  pen.global_alpha = min(opacity, 1.0)
  pen.fill_style = wash
  pen.fill_rect(0, 0, width, horizon + 2.0)
  pen.global_alpha = 1.0
}

fn veil(pen: Pen, rgb: Str, opacity: F64) {
  if opacity < 0.005 { return }
  pen.fill_style = "rgb({rgb} / {opacity.to_fixed(3)})"
  pen.fill_rect(0, 0, width, height)
}

// Tints all that's been painted. The vents glow in the dark, and their steam rises above the mist.
pub fn light(pen: Pen, air: Air, valley: Valley, time: F64) {
  vents = grid.places.filter(place => valley.ground(place) == :vent)
  pen.global_composite_operation = :multiply
  veil(pen, "255 222 200", 0.8 * air.dusk)
  pen.global_composite_operation = :source_over
  for vent in vents { steam(pen, vent, air, time) }
  veil(pen, "12 22 68", 0.55 * air.night)
  for vent in vents {
    brush.haze(pen, center(vent), 92.0, 62.0, "255 170 84", 0.3 * air.night + 0.1 * air.dusk)
  }
}

fn fraction(number: F64) -> F64 { number - number.floor() }

fn steam(pen: Pen, vent: Place, air: Air, time: F64) {
  // Every so often, a vent erupts.
  eruption = max(8.0 * (time / 3.0 + F64(vent)).sin() - 7.0, 0.0)
  brush.haze(
    pen,
    center(vent).plus(0.0, -62.0 * eruption),
    9.0,
    1.0 + 70.0 * eruption,
    "255 255 255",
    eruption,
  )
  for index in 0..12 {
    age = fraction(time / 5.0 + F64(index) / 12.0)
    sideways = age * age * (26.0 + 90.0 * air.wind) + 18.0 * (noise(vent, index) - 0.5)
    puff = center(vent).plus(sideways, -10.0 - age * (84.0 + 50.0 * eruption))
    size = 11.0 + 24.0 * age
    brush.haze(pen, puff, size, 0.85 * size, "255 255 255", 2.1 * age * (1.0 - age))
  }
}

// `blown` is how far the wind has carried the snow so far.
pub fn snowfall(pen: Pen, air: Air, time: F64, blown: F64) {
  veil(pen, "206 218 238", 0.55 * air.storm)
  count = (60.0 + 120.0 * air.wind + 600.0 * air.storm).to_int_clamped(0, 800)
  pen.begin_path()
  for index in 0..count {
    nearness = 0.4 + noise(index, 3)
    x = width * fraction(noise(index, 1) + nearness * blown) + 6.0 * (time + F64(index)).sin()
    y = height * fraction(noise(index, 2) + nearness * (time / 26.0 + blown / 4.0))
    pen.move_to(x, y)
    pen.line_to(x + 0.3 + 22.0 * nearness * air.wind, y + 4.0 * nearness * air.wind)
  }

  pen.line_cap = :round
  pen.line_width = 2.6 - air.wind
  pen.stroke_style = "rgb(255 255 255 / 0.8)"
  pen.stroke()
}
