// The game that's being played.
import browser

import ./address
import ./arrival
import ./focus
import ./hand
import ./records
import ./rules/game { Change, Game }
import ./rules/kiln { Kiln }
import ./rules/link
import ./scroll
import ./sounds

var game = addressed_game()
pub var shows_hints = false

pub live current = @game.kiln
pub live setting = @game.setting
pub live firing = @game.firing
pub live par = @game.par.map(way => way.throws.size)
pub live is_commission = @game.is_commission()
pub live is_lit = @game.is_lit
pub live is_open = @game.is_open
pub live orders = @game.orders()
pub live last_throws = @game.last_throws
pub live potters_throws = @game.potters_throws()
pub live scores = @game.scores()
pub live total = @game.total()
pub live fill = @game.fill()
pub live is_finished = @game.is_finished()
pub live can_open = @game.can_open()

// During the wait for a kiln the address is already the next one's, so no setting may be put in it.
pub live can_set_pots = not @is_lit and arrival.is_shown

pub live has_unusable_link =
  @can_set_pots and address.setting_text is some(text) and link.parse(text, @setting) is none

fn addressed_game() -> Game {
  claim result.firing.throws.is_empty() and result.is_lit == not result.is_commission()
  claim never uses Storage.set

  var fresh = Game(Kiln(address.kiln_number), is_commission: address.is_commission)
  if address.setting_text is some(text) { fresh.set_pots(:by_link(text)) }
  fresh
}

pub fn set_pots(change: Change) {
  if not @can_set_pots { return }
  @game.set_pots(change)
  address.keep_setting(link.write(@setting))
  if change is :put_all_back | :as_potter {
    hand.let_go()
    focus.move_to_main_button()
  }
}

pub fn light() {
  @game.light()
  show_firing()
}

pub fn throw_salt(press: EventHandle) {
  claim before Game.throw_salt(_) { is_happening(press) returned true }
  claim Game.throw_salt called

  if not is_happening(press) { panic("salt is thrown only while a press is being handled") }
  if @game.throw_salt() { sounds.crackle(@firing.tick) }
}

// This is false after any wait, so a timer can't use a press again, and nor can it make one up.
fn is_happening(press: EventHandle) -> Bool { browser.event_of(press) is not none }

// Noting the score in the tick that finishes a firing leaves no time in which to lose it.
pub fn advance() {
  claim after Game.advance(played) returned true { records.note(played) called }

  if @game.advance() { records.note(@game) }
}

pub fn open_kiln() {
  claim after Game.open(_) returned true { records.note called }

  if not @game.open() { return }
  records.note(@game)
  sounds.ring(@scores)
}

pub fn start_over() { begin(@game.again()) }

pub fn begin_addressed_game() {
  hand.choose(0)
  begin(addressed_game())
  @shows_hints = false
}

fn begin(take fresh: Game) {
  @game = fresh
  show_firing()
}

fn show_firing() {
  hand.let_go()
  scroll.to_top()
  focus.move_to_main_button()
}

pub fn toggle_hints() {
  @shows_hints = not @shows_hints
  focus.move_to_main_button()
}
