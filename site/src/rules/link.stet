// A commission's setting as it's written in the address, such as "1_0_0_29.2_0_-400_0".
import ./coat { Strip }
import ./geometry { Coordinate, Disc, Point }
import ./setting { Setting, Place }

// `pot` counts from 1, and the distances are from that pot's own place.
data Entry { pot: Int, right: Int, forward: Int, turn: Strip }

fn entry_for(index: Int, place: Place) -> Entry {
  Entry {
    pot: index + 1,
    right: place.disc.center.x - place.home.center.x,
    forward: place.disc.center.y - place.home.center.y,
    turn: place.turn,
  }
}

fn Entry.text(self) -> Text { "{@pot}_{@right}_{@forward}_{@turn}" }

fn parse_entry(text: Str) -> Entry? {
  (pot, some(after_pot)) = text.cut('_') else return none
  (right, some(after_right)) = after_pot.cut('_') else return none
  (forward, some(turn)) = after_right.cut('_') else return none
  Entry {
    pot: try pot.to_int(),
    right: try right.to_int(),
    forward: try forward.to_int(),
    turn: try Strip.of(try turn.to_int()),
  }
}

// It's none if the pot would be far outside the kiln.
fn Entry.place_from(self, home: Disc) -> Place? {
  center = Point {
    x: try Coordinate.of(try @right.checked_add(home.center.x)),
    y: try Coordinate.of(try @forward.checked_add(home.center.y)),
  }

  Place { home, disc: Disc { ..home, center }, turn: @turn }
}

fn is_changed(place: Place) -> Bool { place.is_moved() or place.turn != 0 }

fn entries_for(setting: Setting) -> List<Entry> {
  claim every entry in result {
    1 <= entry.pot <= setting.places.size
      and is_changed(setting.places[entry.pot - 1])
      and entry == entry_for(entry.pot - 1, setting.places[entry.pot - 1])
  }

  claim every i, place in setting.places {
    if is_changed(place) {
      any entry in result { entry.pot == i + 1 }
    }
  }

  claim every later in 0..result.size {
    every earlier in 0..later { result[earlier].pot < result[later].pot }
  }

  var entries = List<Entry>()
  for i, place in setting.places {
    if is_changed(place) { entries.push(entry_for(i, place)) }
  }

  entries
}

fn text_of(entries: [Entry]) -> Text { entries.map(entry => entry.text()).join(".") }

fn parse_entries(text: Str) -> List<Entry>? { parse_each(text.split('.').list()) }

fn parse_each(parts: [Str]) -> List<Entry>? {
  claim (result is none) == any part in parts { parse_entry(part) is none }
  claim if result is some(entries) {
    entries.size == parts.size and every i, part in parts { parse_entry(part) == entries[i] }
  }

  var entries = List<Entry>()
  for part in parts { entries.push(try parse_entry(part)) }

  entries
}

// A pot that has no entry is in its own place, and isn't turned.
fn place_of(entries: [Entry], pot: Int, home: Disc) -> Place? {
  entry = entries.first_where(entry => entry.pot == pot) else return Place { home, disc: home }
  entry.place_from(home)
}

// Whether the setting has the same pots as `current`, each where the entries put it.
spec fn is_set_by(entries: [Entry], setting: Setting, current: Setting) -> Bool {
  setting.places.size == current.places.size and every i, place in current.places {
    place_of(entries, i + 1, place.home) == setting.places[i]
  }
}

fn apply(entries: [Entry], current: Setting) -> Setting? {
  spec names_pots_once = every i, entry in entries {
    1 <= entry.pot <= current.places.size and every j in 0..i { entries[j].pot != entry.pot }
  }

  claim if result is some(setting) { names_pots_once and is_set_by(entries, setting, current) }
  claim every setting: Setting {
    if names_pots_once and is_set_by(entries, setting, current) { result == setting }
  }

  for i, entry in entries {
    if not (1 <= entry.pot <= current.places.size) { return none }
    if entries[..i].any(earlier => earlier.pot == entry.pot) { return none }
  }

  var places = List<Place>()
  for i, place in current.places { places.push(try place_of(entries, i + 1, place.home)) }

  prove every setting: Setting {
    if is_set_by(entries, setting, current) { setting.places == places }
  }

  current.with_places(places)
}

// It's none if no pot is moved or turned.
pub fn write(setting: Setting) -> Text? {
  claim (result is none)
    == every place in setting.places { place.disc == place.home and place.turn == 0 }

  entries = entries_for(setting)
  if entries.is_empty() { none } else { text_of(entries) }
}

// The same pots, set as the text says. It's none unless all of the text can be used.
pub fn parse(text: Str, current: Setting) -> Setting? { apply(try parse_entries(text), current) }

// A link gives exactly the setting that it was written for, however the same pots stood before.
pub proof fn reads_back(setting: Setting, current: Setting) {
  require setting.places.map(place => place.home) == current.places.map(place => place.home)
  claim if write(setting) is some(text) { parse(text, current) == setting }

  entries = entries_for(setting)
  if entries.size > 0 { entries_read_back(entries) }
  entries_give_setting(setting, current)
}

proof fn entry_reads_back(entry: Entry) {
  claim parse_entry(entry.text()) == entry and not entry.text().has('.')

  after_right = signed_decimal(entry.forward) + ['_'] + signed_decimal(entry.turn)
  after_pot = signed_decimal(entry.right) + ['_'] + after_right
  prove entry.text().bytes == signed_decimal(entry.pot) + ['_'] + after_pot

  // No number has an underscore in it, so each cut takes off one whole number.
  cut_join(signed_decimal(entry.pot), '_', after_pot)
  cut_join(signed_decimal(entry.right), '_', after_right)
  cut_join(signed_decimal(entry.forward), '_', signed_decimal(entry.turn))
}

proof fn entries_read_back(entries: [Entry]) {
  require entries.size > 0
  claim parse_entries(text_of(entries)) == some(entries)

  prove every entry in entries {
    parse_entry(entry.text()) == entry and not entry.text().has('.')
  } by {
    entry_reads_back(entry)
  }
}

proof fn entries_give_setting(setting: Setting, current: Setting) {
  require setting.places.map(place => place.home) == current.places.map(place => place.home)
  claim apply(entries_for(setting), current) == setting

  prove is_set_by(entries_for(setting), setting, current)
}
