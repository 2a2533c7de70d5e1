// What's drawn over the valley to help the player: the routes on offer, and the labels.
import browser
import ./brush { Pen }
import ./geometry { center }
import ./labels { Label, Proposal }

pub fn route(pen: Pen, proposal: Proposal, is_chosen: Bool, time: F64) {
  color = if proposal.is_perilous { "#d2402c" } else if is_chosen { "#e8820e" } else { "#3f5f96" }
  brush.outline(pen, geometry.corners(proposal.goal), if is_chosen { 3.0 } else { 2.0 }, color)
  path = proposal.path else return
  if path.size < 2 { return }

  // The line starts clear of the herd, so as not to hide it.
  var points = path.map(place => center(place))
  points[0] = points[0].toward(points[1], 0.5)
  brush.line(pen, points, 8.0, "rgb(255 255 255 / 0.7)")
  pen.save()
  pen.set_line_dash([6.0, 8.0])
  pen.line_dash_offset = -20.0 * time
  brush.line(pen, points, 4.0, color)
  pen.restore()
  brush.oval(pen, center(proposal.goal), 7.0, 6.0, color)
}

// The width of some text in bold.
pub fn measure(pen: Pen, text: Str, text_size: F64) -> F64 {
  pen.font = "600 {text_size}px system-ui, sans-serif"
  pen.measure_text(text).width
}

// The first line is bold.
pub fn label(pen: Pen, shown: Label) {
  (area, text_size) = (shown.area, shown.text_size)
  pen.fill_style = shown.style.paper
  pen.begin_path()
  pen.round_rect(area.left, area.top, area.wide, area.tall, 0.5 * text_size)
  pen.fill()
  pen.fill_style = shown.style.ink
  pen.text_align = :center
  pen.text_baseline = :middle
  pen.font = "600 {text_size}px system-ui, sans-serif"
  for index, line in shown.lines {
    pen.fill_text(line, area.left + area.wide / 2.0, area.top + shown.line_middle(index) + 1.0)
    pen.font = "{text_size}px system-ui, sans-serif"
  }
}
