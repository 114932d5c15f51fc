// The game that's being played.
import browser

import ./address
import ./focus
import ./hand
import ./records
import ./rules/draft
import ./rules/game { Game }
import ./rules/geometry { Point }
import ./rules/kiln { Kiln }
import ./rules/link
import ./sounds

const tick_ms = 1000.0 / draft.ticks_per_second

// A hidden tab gets no frames, and the kiln waits for it.
const longest_frame_ms = 250.0

// How long a screen reader has to hear which kiln is being set, before the page is held up.
const time_to_announce = 150ms

var game = addressed_game()
pub var shows_hints = false

// How this kiln is coming into view, or when it did. The time is on the clock that stamps events.
type Arrival = with_the_page | being_set | being_painted | at(F64)

var arrival = Arrival.with_the_page

pub live current = @game.kiln
pub live layout = @game.layout
pub live firing = @game.firing
pub live par = @game.par.map(way => way.throws.size)
pub live is_commission = @game.is_commission()
pub live is_lit = @game.is_lit
pub live is_open = @game.is_open
pub live orders = @game.orders()
pub live last_throws = @game.last_throws
pub live potters_throws = @game.potters_throws()
pub live scores = @game.scores()
pub live total = @game.total()
pub live fill = @game.fill()
pub live can_open = @game.can_open()
pub live is_setting = @arrival is :being_set
pub live can_set = not @is_lit and @arrival is :at(_)

pub live has_unusable_link =
  @can_set and address.setting_text is some(text) and link.parse(text, @layout) is none

fn addressed_game() -> Game {
  claim result.firing.throws.is_empty() and result.is_lit == not result.is_commission()
  claim never uses Storage.set

  var fresh = Game(Kiln(address.kiln_number), is_commission: address.is_commission)
  if address.setting_text is some(text) { fresh.set_by_link(text) }
  fresh
}

pub fn put_down(index: Int, at: Point) {
  if not @can_set { return }
  @game.put_down(index, at)
  keep_setting()
}

pub fn turn(index: Int, strips: Int) {
  if not @can_set { return }
  @game.turn(index, strips)
  keep_setting()
}

pub fn put_all_back() {
  if not @can_set { return }
  @game.put_all_back()
  keep_setting()
  hand.let_go()
  focus.move_to_main_button()
}

pub fn set_as_potter() {
  if not @can_set { return }
  @game.set_as_potter()
  keep_setting()
  hand.let_go()
  focus.move_to_main_button()
}

fn keep_setting() { address.keep_setting(link.write(@layout)) }

pub fn light(pressed_at: F64) {
  if not was_in_view(pressed_at) { return }
  @game.light()
  show_firing()
}

pub fn throw_salt(press: EventHandle, pressed_at: F64) {
  claim before Game.throw_salt(_) { is_happening(press) returned true }
  claim after was_in_view(_) returned true { Game.throw_salt called }

  if not is_happening(press) { panic("salt is thrown only while a press is being handled") }
  if was_in_view(pressed_at) and @game.throw_salt() { sounds.crackle(@firing.tick) }
}

// This is false after any wait, so a timer can't use a press again, and nor can it make one up.
fn is_happening(press: EventHandle) -> Bool { browser.event_of(press) is not none }

// Setting a kiln holds the page up, and presses that were meant for the last screen come afterward.
pub fn was_in_view(time: F64) -> Bool { @arrival is :at(shown) and time >= shown }

// Noting the score in the tick that finishes a firing leaves no time in which to lose it.
fn advance() {
  claim after Game.advance(played) returned true { records.note(played) called }

  if @game.advance() { records.note(@game) }
}

pub fn open_kiln() {
  claim after Game.open(_) returned true { records.note called }

  if not @game.open() { return }
  records.note(@game)
  sounds.ring(@scores)
}

pub fn start_over() { begin(@game.again()) }

fn begin(take fresh: Game) {
  @game = fresh
  show_firing()
}

fn show_firing() {
  hand.let_go()
  window.scroll_to(0, 0)
  focus.move_to_main_button()
}

pub fn toggle_hints() {
  @shows_hints = not @shows_hints
  focus.move_to_main_button()
}

// Back, Forward and a reload start a new firing, but Stet restores the scroll that the kiln was
// left at, and keeps trying while the page is too short for it. So give it room to finish, and undo
// that before the next frame is painted.
task undo_restored_scroll {
  restart on address.visit

  style = document.document_element.style
  style.set_property("min-height", "10000vh")
  _ = await Window.next_frame()
  _ = style.remove_property("min-height")
  window.scroll_to(0, 0)
}

task follow_address {
  restart on address.visit

  // Setting a kiln holds the page up, so the browser first gets a frame in which to say so.
  claim before Kiln.new(_) { Window.next_frame returned _ }

  // Opening a link throws no salt and changes no record.
  claim Game.throw_salt never called and records.note never called

  is_shown = address.kiln_number == @current.number and address.is_commission == @is_commission
  if @arrival is :with_the_page and is_shown and address.visit.2 == 0 {
    // The first kiln is set as the page loads, and is on the screen only from the first frame. A
    // browser that's holding its frames back can still be given presses until then.
    await next_draw()
    @arrival = :at(window.performance.now())
    _ = await Window.next_frame()
    @arrival = :at(window.performance.now())
    return
  }

  @arrival = :being_set
  _ = await Window.next_frame()
  await sleep(time_to_announce)
  _ = await Window.next_frame()
  hand.choose(0)
  begin(addressed_game())
  @shows_hints = false
  @arrival = :being_painted

  // The notice is on the screen until this frame has been painted, and a timer runs after that.
  await sleep(0ms)
  @arrival = :at(window.performance.now())
}

task open_when_spent {
  run while @can_open and @game.is_finished() and not @is_setting

  await sleep(700ms)
  open_kiln()
}

task burn {
  run while not @is_open and not @is_setting

  var last_frame = await Window.next_frame()

  // Starting half a tick ahead keeps a frame that's slightly early or late from changing the count.
  var unspent_ms = tick_ms / 2.0
  loop {
    now = await Window.next_frame()
    unspent_ms += min(now - last_frame, longest_frame_ms)
    last_frame = now
    while unspent_ms >= tick_ms {
      advance()
      unspent_ms -= tick_ms
    }
  }
}
