// A picture of one pot, which is repainted only when its coat changes or it turns.
import browser

import ../rules/coat { Coat }
import ../rules/pottery { Pot }
import ../rules/vector { Vector }
import ./lathe { Shape }
import ./stage { Pen }
import ./surface { Surface }

pub type Portrait {
  shape: Shape,
  surface: Surface,
  radius: F64,
  sheet: OffscreenCanvas,
  image: ImageData,
  shown: (Coat, u16)? = none,
}

// `radius` is in the picture's own pixels, so it sets how sharp the pot is.
pub fn Portrait.new(pot: Pot, radius: F64, tilt: F64) -> Portrait {
  shape = lathe.shape_of(pot.form, radius, tilt)
  sheet = OffscreenCanvas(shape.width, shape.height)
  image = ImageData(shape.width, shape.height)

  // When the browser's graphics restart, the sheet is wiped and the image isn't.
  sheet.on_contextrestored(_ => sheet.get_context("2d")?.put_image_data(image, 0, 0))
  Portrait { shape, surface: Surface(pot.slip, pot.disc.radius), radius, sheet, image }
}

pub fn Portrait.show(edit self, glaze: Coat, turn: u16 = 0) {
  if @shown is some((shown_glaze, shown_turn)) and shown_glaze == glaze and shown_turn == turn {
    return
  }

  @image.data.update((edit pixels) => @surface.paint(edit pixels, @shape, glaze, turn))
  @sheet.get_context("2d")?.put_image_data(@image, 0, 0)
  @shown = (glaze, turn)
}

pub fn Portrait.draw(self, pen: Pen, foot: Vector, radius: F64) {
  zoom = radius / @radius
  (width, height) = (F64(@shape.width) * zoom, F64(@shape.height) * zoom)
  pen.draw_image(@sheet, foot.x - width / 2.0, foot.y - @shape.foot * zoom, width, height)
}
