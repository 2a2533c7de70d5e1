// The part of the picture that only changes with a march, so that it needn't be painted each frame.
import browser
import ../rules/grid { Place }
import ../rules/pasture { Pasture }
import ../rules/valley { Valley }
import ./brush { Pen }
import ./geometry { Point, center, height, horizon, noise, width }
import ./landmarks

pub fn paint_winter(pen: Pen, valley: Valley, pasture: Pasture) {
  known = grid.places.filter(place => valley.known.has(place))
  snowfield(pen, valley, known)
  for (a, b), drift in valley.snow.trails { trail_bank(pen, [center(a), center(b)], drift) }
  for (a, b), drift in valley.snow.trails { trail_floor(pen, [center(a), center(b)], drift) }
  creek(pen, valley)
  for place in known {
    match valley.land.sites[place].ground {
      :vent => landmarks.pool(pen, place)
      :meadow => landmarks.meadow(pen, place, pasture.grass_at(place), valley.snow.swept.has(place))
      else => {}
    }
  }

  mist(pen, grid.places.filter(place => not valley.known.has(place)))
  mountains(pen)
  pines_and_crags(pen, valley, 0.13)
}

// The mist lifts in spring, but all the grass is green, so it gives no unknown meadow away.
pub fn paint_spring(pen: Pen, valley: Valley) {
  pen.fill_style = "#9dc272"
  pen.fill_rect(0, horizon, width, height)
  for place in grid.places {
    shade = if noise(place, 7) < 0.5 { "104 164 92" } else { "206 218 124" }
    brush.haze(pen, center(place), 90.0, 50.0, shade, 0.5 * noise(place, 8))
  }

  for place in grid.places {
    if valley.land.sites[place].snow > 4 {
      landmarks.old_snow(pen, place)
    } else {
      landmarks.flowers(pen, place)
    }
  }

  creek(pen, Valley { ..valley, known: Set.of(grid.places) })
  for place in grid.places {
    match valley.ground(place) {
      :vent => landmarks.pool(pen, place)
      :meadow if valley.known.has(place) => landmarks.spring_meadow(pen, place)
      else => {}
    }
  }

  mountains(pen)
  pines_and_crags(pen, valley, 1.0)
}

// These are tall enough to show faintly through the mist.
fn pines_and_crags(pen: Pen, valley: Valley, unknown_opacity: F64) {
  for place in grid.places {
    pen.global_alpha = if valley.known.has(place) { 1.0 } else { unknown_opacity }
    match valley.land.sites[place].ground {
      :pines => landmarks.grove(pen, place)
      :crag => landmarks.crag(pen, place)
      else => {}
    }
  }

  pen.global_alpha = 1.0
}

fn snowfield(pen: Pen, valley: Valley, known: [Place]) {
  pen.fill_style = "#f1f5fb"
  pen.fill_rect(0, horizon, width, height)
  for place in known {
    depth = valley.snow.depth(valley.land, place)
    brush.haze(pen, center(place), 72.0, 52.0, "160 188 230", 0.075 * F64(max(depth - 1, 0)))
  }

  for place in known {
    brush.outline(pen, geometry.corners(place), 1.0, "rgb(110 140 190 / 0.07)")
    if valley.land.sites[place].ground == :snowfield {
      landmarks.drifts(pen, place, valley.snow.depth(valley.land, place))
    }
  }
}

// All the banks are painted before any floor, so that trails join cleanly.
pub fn trail_bank(pen: Pen, points: [Point], drift: Int) {
  brush.line(pen, points, 21.0, "#fdfeff")
  brush.line(
    pen,
    points.map(point => point.plus(0.0, -1.5)),
    14.0,
    if drift == 0 { "#8199c4" } else { "#c3d2ea" },
  )
}

// A trail that has begun to drift shows only in patches.
pub fn trail_floor(pen: Pen, points: [Point], drift: Int) {
  floor = points.map(point => point.plus(0.0, 1.0))
  pen.save()
  if drift > 0 { pen.set_line_dash([1.0, 9.0 + 5.0 * F64(drift)]) }
  brush.line(pen, floor, if drift == 0 { 9.0 } else { 6.0 }, "#a8937d")
  pen.restore()
}

// The creek is a chain of overlapping pools, which gives it uneven banks.
fn creek(pen: Pen, valley: Valley) {
  pools = creek_course(valley)
  for (radius, color) in [
    (17.0, "#c9d6ec"), (13.5, "#8f8a8c"), (11.5, "#3a86a0"), (6.0, "#4f9fb2"),
  ] {
    for pool in pools {
      swell = radius + 1.8 * (pool.x / 23.0).sin() + 1.2 * (pool.x / 9.0 + pool.y / 11.0).sin()
      brush.oval(pen, pool, 1.2 * swell, 0.85 * swell, color)
    }
  }

  for index in 0..pools.size by 7 {
    ripple = pools[index].plus(0.0, 8.0 * noise(index % 21, 1) - 4.0)
    brush.line(pen, [ripple.plus(-4.0, 0.0), ripple.plus(4.0, 0.0)], 1.0, "#a9dbe2")
  }
}

// Points along the known parts of the creek, which curves through each of its places.
fn creek_course(valley: Valley) -> List<Point> {
  course = grid.places
    .filter(place => valley.land.sites[place].ground == :creek)
    .sorted_by(place => grid.easting(place))
  var points = List<Point>()
  for index, place in course {
    if not valley.known.has(place) { continue }
    bend = center(place)
    upstream = if index > 0 { center(course[index - 1]) } else { bend.plus(-190.0, 0.0) }
    downstream = course.get(index + 1).map(next => center(next)) else bend.plus(190.0, 0.0)
    for step in 0..21 {
      part = F64(step) / 21.0
      point =
        bend.toward(upstream, (1.0 - part) / 2.0).toward(bend.toward(downstream, part / 2.0), part)
      points.push(point.plus(0.0, 5.0 * (point.x / 19.0).sin()))
    }
  }

  points
}

fn mist(pen: Pen, unknown: [Place]) {
  middle = Point { x: width / 2.0, y: horizon }
  for place in unknown {
    brush.haze(pen, center(place), 84.0, 62.0, "164 180 208", 0.9)
    is_at_edge = grid.neighbors[place].size < 6
    if is_at_edge {
      brush.haze(pen, center(place).toward(middle, -0.1), 84.0, 62.0, "164 180 208", 0.9)
    }
  }

  for place in unknown {
    billow = center(place).plus(50.0 * noise(place, 1) - 25.0, 30.0 * noise(place, 2) - 15.0)
    brush.haze(pen, billow, 70.0, 22.0, "214 224 240", 0.5 * noise(place, 3))
  }
}

fn mountains(pen: Pen) {
  for index in 0..11 {
    peak(pen, F64(index) * 108.0 + 50.0 * noise(index, 1), 0.62 + 0.5 * noise(index, 2))
  }

  brush.haze(pen, Point { x: width / 2.0, y: horizon }, 1.3 * width, 34.0, "214 224 242", 0.9)
  for index in 0..230 {
    foot = Point { x: F64(index) * 4.8, y: horizon + 3.0 + 5.0 * noise(index, 4) }
    tall = 10.0 + 7.0 * noise(index, 5) + 5.0 * (F64(index) / 9.0).sin()
    color = if index % 3 == 0 { "#55708a" } else { "#6a84a0" }
    brush.polygon(pen, [foot.plus(-4.5, 0.0), foot.plus(0.0, -tall), foot.plus(4.5, 0.0)], color)
  }
}

fn peak(pen: Pen, x: F64, size: F64) {
  brush.placed(pen, Point { x, y: horizon + 1.0 }, size, () => {
    // Each peak is the same shape, stretched and leaning in its own way.
    pen.transform(1.1 + 0.3 * x.sin(), 0, 0.3 * (3.0 * x).cos(), 1, 0, 0)
    brush.shape(
      pen,
      "M-150 0 L-78-42 L-58-40 L-24-74 L0-92 L30-62 L48-64 L92-26 L150 0Z",
      "#e3eaf7",
    )
    brush.shape(pen, "M0-92 L30-62 L48-64 L92-26 L150 0 H-6 L18-24 L-4-44 L8-62Z", "#93a6cc")
    brush.shape(pen, "M-58-40 L-44-18 L-62 0 H-84 L-60-20Z M-24-74 L-20-50 L-32-36Z", "#b7c5e1")
  })
}
