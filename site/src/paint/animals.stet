// Bison, standing about or walking in single file.
import browser
import math { tau }
import ../rules/bison { Kind }
import ../rules/grid { Place }
import ./brush { Pen }
import ./geometry { Point, center, noise }

data Look { size: F64, hide: Literal, cape: Literal, head: Literal }

table look_of(kind: Kind) -> Look {
  :calf     => Look { size: 0.6, hide: "#b06a34", cape: "#c8823f", head: "#8f5129" }
  :yearling => Look { size: 0.76, hide: "#664026", cape: "#8f5f33", head: "#42291a" }
  :cow      => Look { size: 0.9, hide: "#4a3020", cape: "#7a5130", head: "#2e1e15" }
  :bull     => Look { size: 1.1, hide: "#38241a", cape: "#6f4523", head: "#1f1510" }
  :elder    => Look { size: 0.92, hide: "#51433a", cape: "#8d7f70", head: "#352c27" }
}

pub type Pose = standing | walking | grazing | lying

pub data Figure { kind: Kind, at: Point, faces_west: Bool, pose: Pose, is_leader: Bool }

// `slot` is its place in the huddle, and `rank` its place in the file, where the first is 0.
pub data Actor { kind: Kind, slot: Int, rank: Int, is_leader: Bool = false }

// How far along its way an animal is, from 0 to 1. Each sets out a little after the one in front.
pub fn progress_of(rank: Int, count: Int, steps: Int, progress: F64) -> F64 {
  lag = min(0.42, 3.5 / F64(max(count, 1))) / F64(max(steps, 1))
  (progress * (1.0 + lag * F64(count - 1)) - lag * F64(rank)).clamp(0.0, 1.0)
}

// The first part of a line, where 1 is all of it.
pub fn leading_part(points: [Point], part: F64) -> List<Point> {
  if points.size < 2 { return points }
  reach = part * F64(points.size - 1)
  leg = reach.floor().to_int_clamped(0, points.size - 2)
  points[..leg + 1] + [points[leg].toward(points[leg + 1], reach - F64(leg))]
}

const ring_size = 9

// The herd stands in rings, which leaves what it has come for in view.
fn spot(place: Place, slot: Int, count: Int) -> Point {
  ring = slot / ring_size
  in_ring = min(count - ring * ring_size, ring_size)
  angle = tau * (F64(slot) + 0.3 * noise(slot, place)) / F64(in_ring) + 0.4 * F64(ring)
  reach = 26.0 + 3.2 * F64(min(count, ring_size)) + 26.0 * F64(ring)
  at = center(place).plus(reach * angle.cos(), 0.62 * reach * angle.sin() + 6.0)
  Point {
    x: at.x.clamp(22.0, geometry.width - 22.0),
    y: at.y.clamp(geometry.horizon + 8.0, geometry.height - 10.0),
  }
}

// An animal leaves its spot in one huddle, follows the trail, and finds its spot in the next.
fn way_of(slot: Int, count: Int, path: [Place]) -> List<Point> {
  var points = List<Point>()
  for index, place in path {
    if index > 0 {
      points.push(center(path[index - 1]).toward(center(place), 0.5))
    }

    is_end = index == 0 or index == path.size - 1
    points.push(if is_end { spot(place, slot, count) } else { center(place) })
  }

  points
}

pub fn figure(actor: Actor, count: Int, path: [Place], progress: F64, rest: Pose) -> Figure {
  part = progress_of(actor.rank, count, path.size - 1, progress)
  walked = leading_part(way_of(actor.slot, count, path), part)
  at = walked[walked.size - 1]
  is_walking = walked.size > 1 and 0.0 < part < 0.999
  Figure {
    kind: actor.kind,
    at: at.plus(0.0, 5.0),
    faces_west: if is_walking {
      at.x < walked[walked.size - 2].x
    } else {
      at.x > center(path[path.size - 1]).x
    },
    pose: if is_walking { :walking } else { rest },
    is_leader: actor.is_leader,
  }
}

pub fn paint(pen: Pen, figures: [Figure], time: F64) {
  for animal in figures.sorted_by(it => it.at.y.to_int_clamped(0, 9999)) {
    look = look_of(animal.kind)
    brush.placed(pen, animal.at, look.size, () => {
      if animal.faces_west { pen.scale(-1, 1) }
      brush.oval(pen, Point { x: 0.0, y: 0.0 }, 20.0, 4.0, "rgb(50 66 110 / 0.3)")
      own_time = time + animal.at.y / 7.0
      if animal.pose == :lying {
        pen.translate(0, 6)
      } else {
        legs(pen, look, animal.pose, own_time)
      }

      body(pen, look)
      head(pen, look, animal, own_time)
    })
  }

  // The marks come last, or the huddle would hide some of a team's.
  for animal in figures {
    if animal.is_leader { mark(pen, animal) }
  }
}

fn mark(pen: Pen, leader: Figure) {
  brush.placed(pen, leader.at, look_of(leader.kind).size, () => {
    if leader.faces_west { pen.scale(-1, 1) }
    brush.shape(pen, "M5-28 L-3-41 H13Z", "#fff")
    brush.shape(pen, "M5-31 L0-39 H10Z", "#f08a1c")
  })
}

fn legs(pen: Pen, look: Look, pose: Pose, time: F64) {
  swing = if pose == :walking { 3.5 * (time * 16.0).sin() } else { 0.6 }
  for (x, side) in [(-13.0, -1.0), (-9.5, 1.0), (4.0, -1.0), (8.0, 1.0)] {
    brush.line(pen, [Point { x, y: -10.0 }, Point { x: x + side * swing, y: -1.0 }], 3.0, look.head)
  }
}

fn body(pen: Pen, look: Look) {
  brush.shape(pen, "M-16-18 Q-21-15-20-7 Q-18-9-18-13Z", look.head)
  brush.shape(pen, "M-15-8 Q-20-14-15-20 L2-25 L8-7 Q-4-5-15-8", look.hide)
  brush.shape(
    pen,
    "M-5-22 Q2-30 8-27 Q14-24 15-17 L12-6 L9-3 L7-6 L4-3 L1-6 L-2-6 L-3-11 L-5-13 L-4-17Z",
    look.cape,
  )
  brush.shape(pen, "M-4-23 Q2-30 9-26.5 Q3-26-4-23", "rgb(255 255 255 / 0.75)")
}

fn head(pen: Pen, look: Look, animal: Figure, time: F64) {
  pen.translate(10, -17)
  pen.rotate(
    if animal.pose == :grazing { 0.55 + 0.15 * (time * 7.0).sin() } else { 0.07 * time.sin() }
  )
  brush.shape(pen, "M0-4 Q6-9 11-3 L14 6 Q13 9 10 9 L7 14 L5 9 Q-1 7 0-4", look.head)
  brush.oval(pen, Point { x: 9.0, y: 1.5 }, 0.8, 0.8, "#e9dcc6")
  if animal.kind != :calf { brush.shape(pen, "M6 0 Q0-2 4-9 Q3.5-4 7-2Z", "#f1e7d2") }
}
