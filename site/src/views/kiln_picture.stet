import browser

import ../paint/chamber

pub view KilnPicture() {
  <div class="kiln">
    <canvas
      width="2000"
      height="1800"
      aria-hidden="true"
      on.mount={if element.get_context("2d") is some(pen) { chamber.paint(pen) }}
    ></canvas>
  </div>
}
