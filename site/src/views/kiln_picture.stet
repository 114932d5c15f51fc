import browser

import ../hand
import ../paint/chamber
import ../paint/scene { Grip, Scene }
import ../play
import ../presses
import ../rules/game { Game }
import ./pot_handles { PotHandles }

// More pixels than this would cost a large screen its frame rate.
const widest_canvas = 1600

// A canvas is wiped when the browser's graphics restart.
fn show_chamber(canvas: HTMLCanvasElement) {
  pen = canvas.get_context("2d") else return
  chamber.paint(pen)
  canvas.on_contextrestored(_ => chamber.paint(pen))
}

fn animate(canvas: HTMLCanvasElement) {
  pen = canvas.get_context("2d") else return
  var scene = Scene(play.current)
  loop {
    fit_to_screen(canvas)
    scene.paint(pen, play.firing, play.setting, play.orders, grip())
    _ = await Window.next_frame()
  }
}

fn grip() -> Grip? {
  if play.is_lit { return none }
  Grip { index: hand.chosen, carried_to: hand.carried_to, fits: hand.would_be_refused is none }
}

fn fit_to_screen(canvas: HTMLCanvasElement) {
  width = (F64(canvas.client_width) * window.device_pixel_ratio).to_int_clamped(10, widest_canvas)
  if canvas.width == width { return }
  canvas.width = width
  canvas.height = width * 9 / 10
}

fn press_kiln(event: PointerEvent) {
  claim play.throw_salt called or presses.is_stray_bare_click returned true
  claim Game.throw_salt.calls.size <= 1

  if not presses.is_stray_bare_click(event) { play.throw_salt(event.handle) }
}

pub view KilnPicture() {
  // The keyboard has a button of its own for this click.
  <div class="kiln" class.lit={play.is_lit} role="presentation" on.click={press_kiln(event)}>
    <canvas width="2000" height="1800" aria-hidden="true" on.mount={show_chamber(element)}></canvas>
    <canvas
      id="kiln"
      role="img"
      aria-label="A kiln with {play.current.pots.size} pots, seen from above"
      on.mount={await animate(element)}
    ></canvas>
    if not play.is_lit { <PotHandles/> }
    // This lies over the back wall, since a phone has no room to spare beside the controls.
    if play.has_unusable_link { <p role="alert">"That link's setting couldn't be used."</p> }
  </div>
}
