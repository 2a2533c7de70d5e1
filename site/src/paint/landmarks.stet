// The things that stand in the valley.
import browser
import ../rules/grid { Place }
import ./brush { Pen }
import ./geometry { Point, center, noise, scatter }

// The deeper the snow, the more drifts there are, and the larger.
pub fn drifts(pen: Pen, place: Place, depth: Int) {
  count = (depth - 1).clamp(0, 4)
  for index in 0..count {
    size = 0.4 + 0.11 * F64(depth) + 0.25 * noise(place, index)
    brush.placed(pen, scatter(place, index, count, 28.0), size, () => {
      brush.shape(pen, "M-22 3 Q-8 1 1-7 Q10 0 27 3 Q4 8-22 3", "rgb(134 164 208 / 0.36)")
      brush.shape(pen, "M-22 3 Q-8-1 1-7 Q-1-1 5 3 Q-8 6-22 3", "rgb(255 255 255 / 0.9)")
    })
  }
}

pub fn old_snow(pen: Pen, place: Place) {
  for index in 0..6 {
    brush.oval(pen, scatter(place, index, 6, 24.0), 22.0, 7.0, "#edf3f6")
  }
}

pub fn flowers(pen: Pen, place: Place) {
  color = ["#ffe26b", "#fdfdf4", "#9b7be0", "#f08a9b"][place * 7 % 11 % 4]
  for index in 0..(9.0 * noise(place, 6)).to_int_clamped(0, 9) {
    root = center(place)
      .plus(76.0 * noise(place, index + 20) - 38.0, 50.0 * noise(place, index + 40) - 22.0)
    brush.line(pen, [root, root.plus(0.5, -5.0)], 1.0, "#4f8a48")
    brush.oval(pen, root.plus(0.5, -6.0), 2.1, 1.8, color)
  }
}

pub fn pool(pen: Pen, place: Place) {
  at = center(place)
  brush.haze(pen, at, 66.0, 46.0, "150 124 104", 0.95)
  for index in 0..9 {
    brush.oval(pen, scatter(place, index, 9, 30.0), 17.0, 10.0, "#c4713c")
  }

  rings = [
    (31.0, "#e89a3c"), (26.0, "#f3d464"), (21.0, "#86d6ae"), (16.0, "#35b4cc"), (9.0, "#1b7fb8"),
  ]
  for (radius, color) in rings { brush.oval(pen, at, radius, 0.62 * radius, color) }
}

// A meadow has a tuft for each part of its grass that's left. Under snow, only their tips show.
pub fn meadow(pen: Pen, place: Place, grass: Int, is_swept: Bool) {
  if is_swept {
    for index in 0..8 {
      brush.oval(pen, scatter(place, index, 8, 25.0).plus(0.0, -3.0), 20.0, 13.0, "#9fb5d6")
    }

    earth = if grass > 0 { "#b39a4e" } else { "#a3927f" }
    for index in 0..8 {
      brush.oval(pen, scatter(place, index, 8, 25.0), 18.0, 11.5, earth)
    }
  } else if grass > 0 {
    brush.haze(pen, center(place), 50.0, 34.0, "236 208 128", 0.8)
  }

  tufts = min(grass.ceil_div(20), 34)
  tall = if is_swept { 11.0 } else { 8.0 }
  for index in 0..tufts {
    color = if is_swept { "#efd77e" } else if index % 2 == 0 { "#b98c2c" } else { "#96752e" }
    tuft(pen, scatter(place, index, max(tufts, 8), 33.0), tall, color)
  }
}

pub fn spring_meadow(pen: Pen, place: Place) {
  for index in 0..8 {
    brush.oval(pen, scatter(place, index, 8, 25.0), 20.0, 13.0, "#dfe28a")
  }

  for index in 0..24 {
    tuft(pen, scatter(place, index, 24, 33.0).plus(0.0, 4.0), 12.0, "#4c8a36")
  }
}

fn tuft(pen: Pen, root: Point, tall: F64, color: Str) {
  for lean in [-3.5, 0.5, 4.0] {
    brush.line(pen, [root, root.plus(lean, lean.abs() / 2.0 - tall)], 1.3, color)
  }
}

pub fn grove(pen: Pen, place: Place) {
  roots = List.filled_by(5, index => scatter(place, index, 5, 33.0).plus(0.0, 7.0))
  for index, root in roots.sorted_by(point => point.y.to_int_clamped(0, 9999)) {
    pine(pen, root, 0.7 + 0.4 * noise(place, index + 3))
  }
}

fn pine(pen: Pen, root: Point, size: F64) {
  brush.placed(pen, root, size, () => {
    brush.shape(pen, "M-7-1 L6-3 L28 5 L0 4Z", "rgb(96 126 180 / 0.25)")
    brush.shape(pen, "M-1.5 1 V-6 H1.5 V1Z", "#4b382d")
    brush.shape(pen, "M0-40 L7-26 L4-26 L10-15 L6-15 L13-4 H-13 L-6-15 H-10 L-4-26 H-7Z", "#2f5d55")
    brush.shape(pen, "M0-40 L7-26 L4-26 L10-15 L6-15 L13-4 H1Z", "#1e4244")
    brush.shape(pen, "M0-41 L3-33 L-6-27Z M-3-25 L3-22 L-9-16Z M-5-14 L3-11 L-12-5Z", "#f6faff")
  })
}

pub fn crag(pen: Pen, place: Place) {
  brush.placed(pen, center(place).plus(0.0, 14.0), 0.9 + 0.25 * noise(place, 1), () => {
    brush.shape(pen, "M-30 0 L30-8 L56 6 L6 10Z", "rgb(96 126 180 / 0.28)")
    brush.shape(pen, "M-34 1 L-26-20 L-17-24 L-7-46 L6-41 L13-24 L23-27 L34 0 L6 7Z", "#8a8894")
    brush.shape(
      pen,
      "M-7-46 L6-41 L13-24 L23-27 L34 0 L6 7 L-3-14 L1-28Z M-17-24 L-12-6 L-20 3Z",
      "#5a5d74",
    )
    brush.shape(
      pen,
      "M-7-47 L7-42 L10-32 L2-35 L-4-29 L-8-33 L-15-28Z M13-25 L23-28 L27-18 L19-21Z M-27-20 L-17-25 L-19-17 L-29-13Z",
      "#fbfdff",
    )
    brush.shape(pen, "M-38 3 Q-24-5-10 3 Q6-1 14 4 Q26-4 38 2 Q4 14-38 3", "#e9f0fa")
  })
}
