import browser

import ../paint/chamber
import ../paint/scene { Scene }
import ../rules/kiln { Kiln }

fn paint_pots(canvas: HTMLCanvasElement) {
  pen = canvas.get_context("2d") else return
  first = Kiln(1)
  var scene = Scene(first)
  scene.paint(pen, first.light())
}

pub view KilnPicture() {
  <div class="kiln">
    <canvas
      width="2000"
      height="1800"
      aria-hidden="true"
      on.mount={if element.get_context("2d") is some(pen) { chamber.paint(pen) }}
    ></canvas>
    <canvas
      id="kiln"
      width="1000"
      height="900"
      role="img"
      aria-label="The kiln"
      on.mount={paint_pots(element)}
    ></canvas>
  </div>
}
