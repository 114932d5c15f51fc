import browser
import math { tau }
import extra/gestures

import ../paint/stand { Stand }
import ../rules/coat { Coat, strip_count }
import ../rules/grading { Order, Score }
import ../rules/pottery { Pot }

const turn_ms = 9000.0

pub view PotCard(pot: Pot, order: Order, glaze: Coat, score: Score, fell_short: Bool) {
  grade = grading.grade_of(score)
  flaws = grading.flaws(order, glaze)

  <li>
    <TurningPot pot={pot} order={order} glaze={glaze}/>
    if fell_short { <p class="short badge danger">"Fell short"</p> }
    <h3>{pot.name()}</h3>
    <p class="grade grade-{grade.name}"><strong>"{score}"</strong>" {grade.label}"</p>
    <Unrolled order={order} glaze={glaze}/>
    <p class="flaws">
      if flaws.is_empty() {
        "Just as ordered."
      } else {
        "{flaws.map(flaw => flaw.remark).join(" ")}"
      }
    </p>
  </li>
}

// Every pixel of a pot is painted in every frame, so a small card gets few. Returns the zoom.
fn fit_to_screen(canvas: HTMLCanvasElement) -> F64 {
  sharpness = window.device_pixel_ratio.clamp(1.5, 2.0)
  width = (F64(canvas.client_width) * sharpness).to_int_clamped(200, 500)
  canvas.width = width
  canvas.height = width * stand.height / stand.width
  F64(width) / stand.width
}

// The pot turns by itself, unless it's being held. A press that opens the browser's menu is never
// reported as lifted, so the menu ends the hold.
view TurningPot(pot: Pot, order: Order, glaze: Coat) {
  var turn = 0.0
  var pointers = gestures.Pointers()
  var is_held_by_keys = false

  fn animate(canvas: HTMLCanvasElement) {
    pen = canvas.get_context("2d") else return
    var display = Stand(pot, order, glaze, fit_to_screen(canvas))
    display.paint(pen, @turn)
    var last_frame = await Window.next_frame()
    loop {
      now = await Window.next_frame()
      is_held = @is_held_by_keys or @pointers.count() > 0
      if not is_held { @turn += (now - last_frame) / turn_ms * tau }
      last_frame = now
      display.paint(pen, @turn)
    }
  }

  fn drag(event: PointerEvent) {
    if @pointers.move(event) is some(motion) { @turn += 3.0 * motion.dx / event.width }
  }

  fn nudge(strips: Int) {
    @turn += coat.strip_angle(strips)
    @is_held_by_keys = true
  }

  <canvas
    width={stand.width}
    height={stand.height}
    role="img"
    tabindex="0"
    aria-label="The {pot.name()}, turning on a stand"
    on.pointerdown={@pointers.press(event)}
    on.pointermove={drag(event)}
    on.pointerup={@pointers.lift(event)}
    on.pointercancel={@pointers.cancel(event)}
    on.contextmenu={@pointers = gestures.Pointers()}
    on.keydown.left={nudge(-1)}
    on.keydown.right={nudge(1)}
    on.blur={@is_held_by_keys = false}
    on.mount={await animate(element)}
  ></canvas>
}

// The whole coat, laid out flat. It's cut along a flank, so that neither ordered side is split.
view Unrolled(order: Order, glaze: Coat) {
  <div class="unrolled" aria-hidden="true">
    for place in 0..strip_count {
      strip = (order.first_strip + 11 - place).floor_mod(strip_count)
      <span class="finish-{coat.finish_of(glaze[strip]).name} wish-{order.wish_for(strip).name}"></span>
    }
  </div>
}
