// What's drawn over the valley to help the player: each meadow's grass, and the routes on offer.
import browser
import ../rules/grid { Place }
import ./brush { Pen }
import ./geometry { Point, center, height, width }
import ./scene { Scene }

// A march that's being considered. Its path is empty if it would be refused.
pub data Proposal { goal: Place, path: List<Place>, caption: List<Text>, is_perilous: Bool }

// `text_size` is larger when the picture is small, so that its labels can still be read.
pub fn grass_labels(pen: Pen, scene: Scene, text_size: F64) {
  for (place, grass) in scene.meadows() {
    below = if scene.path == [place] { 2.0 } else { 31.0 }
    label(
      pen,
      center(place).plus(0.0, below + text_size / 2.0),
      ["{grass}"],
      text_size,
      "#fff6da",
      "#6b4c0c",
    )
  }
}

pub fn route(pen: Pen, proposal: Proposal, is_chosen: Bool, time: F64) {
  color = if proposal.is_perilous { "#d2402c" } else if is_chosen { "#e8820e" } else { "#3f5f96" }
  brush.outline(pen, geometry.corners(proposal.goal), if is_chosen { 3.0 } else { 2.0 }, color)
  if proposal.path.size < 2 { return }

  // The line starts clear of the herd, so as not to hide it.
  var points = proposal.path.map(place => center(place))
  points[0] = points[0].toward(points[1], 0.5)
  brush.line(pen, points, 8.0, "rgb(255 255 255 / 0.7)")
  pen.save()
  pen.set_line_dash([6.0, 8.0])
  pen.line_dash_offset = -20.0 * time
  brush.line(pen, points, 4.0, color)
  pen.restore()
  brush.oval(pen, center(proposal.goal), 7.0, 6.0, color)
}

// The caption goes on the side of its goal that the route doesn't come from.
pub fn caption(pen: Pen, proposal: Proposal, text_size: F64) {
  goal = center(proposal.goal)
  tall = label_height(proposal.caption.size, text_size)
  is_from_north =
    proposal.path.get(proposal.path.size - 2) is some(before) and center(before).y < goal.y
  offset = if is_from_north and goal.y + 46.0 + tall < height { 46.0 + tall } else { -44.0 }
  paper = if proposal.is_perilous { "rgb(112 30 22 / 0.93)" } else { "rgb(20 30 50 / 0.9)" }
  label(pen, goal.plus(0.0, offset), proposal.caption, 1.15 * text_size, paper, "#fff")
}

fn label_height(lines: Int, text_size: F64) -> F64 { text_size * (1.5 * F64(lines)) }

// `foot` is the middle of the label's lower edge. The first line is bold.
fn label(pen: Pen, foot: Point, lines: [Text], text_size: F64, paper: Str, ink: Str) {
  pen.font = "600 {text_size}px system-ui, sans-serif"
  var wide = 0.0
  for line in lines {
    wide = max(wide, pen.measure_text(line).width + 0.8 * text_size)
  }

  tall = label_height(lines.size, text_size)
  left = max(min(foot.x - wide / 2.0, width - wide - 4.0), 4.0)
  top = max(min(foot.y, height - 2.0) - tall, 4.0)
  pen.fill_style = paper
  pen.begin_path()
  pen.round_rect(left, top, wide, tall, 0.5 * text_size)
  pen.fill()
  pen.fill_style = ink
  pen.text_align = :center
  pen.text_baseline = :middle
  for index, line in lines {
    from_middle = F64(index) - F64(lines.size - 1) / 2.0
    pen.fill_text(line, left + wide / 2.0, top + tall / 2.0 + 1.3 * text_size * from_middle + 1.0)
    pen.font = "{text_size}px system-ui, sans-serif"
  }
}
