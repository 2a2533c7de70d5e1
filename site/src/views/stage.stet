// The canvas, and the loop that paints it.
import browser
import ../paint/ground
import ../session

fn animate(canvas: HTMLCanvasElement) {
  pen = canvas.get_context("2d") else return
  ground.paint(pen, session.played.valley, session.played.pasture)
}

pub view Stage() {
  <canvas
    width="1080"
    height="720"
    role="img"
    aria-label="The valley"
    on.mount={animate(element)}
  ></canvas>
}
