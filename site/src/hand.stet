// The player's hand in an unlit commission: the pot that it's on, and where that's being carried.
import ./play
import ./rules/geometry { Coordinate, Point }
import ./rules/setting { Refusal }

// How far an arrow key carries a pot.
const step = 100

pub var chosen = 0

// Until it's put down, the game still has the pot where it was lifted from.
pub var carried_to: Point? = none

// Why the last move was refused.
pub var refusal: Refusal? = none

pub live would_be_refused: Refusal? = play.setting.refusal(@chosen, position())

pub fn position() -> Point { @carried_to else play.setting.places[@chosen].disc.center }

pub fn choose(index: Int) {
  if index == @chosen { return }
  let_go()
  @chosen = index
}

pub fn carry_to(point: Point) {
  if play.can_set_pots { @carried_to = point }
}

// A step that would leave the picture is ignored, so that the same keys always lead back.
pub fn nudge(right: Int, front: Int) {
  x = Coordinate.of(position().x + right * step) else return
  y = Coordinate.of(position().y + front * step) else return
  carry_to(Point { x, y })
}

pub fn put_down() {
  at = @carried_to else return
  @refusal = @would_be_refused
  play.set_pots(:put_down(@chosen, at))
  @carried_to = none
}

pub fn lift_or_put_down() {
  if @carried_to is none { carry_to(position()) } else { put_down() }
}

// Cancels any move, which leaves the pot where it was.
pub fn let_go() {
  @carried_to = none
  @refusal = none
}

pub fn turn(strips: Int) {
  @refusal = none
  play.set_pots(:turn(@chosen, strips))
}
