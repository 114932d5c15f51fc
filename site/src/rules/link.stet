// A commission's setting as it's written in the address, such as "1_0_0_29.2_0_-400_0".
import ./coat { Strip }
import ./geometry { Coordinate, Disc, Point }
import ./layout { Layout, Place }

// `pot` counts from 1, and the distances are from that pot's own place.
data Entry { pot: Int, right: Int, forward: Int, turn: Strip }

fn entry_for(index: Int, place: Place) -> Entry {
  Entry {
    pot: index + 1,
    right: place.disc.center.x - place.home.center.x,
    forward: place.disc.center.y - place.home.center.y,
    turn: place.turn,
  }
}

fn Entry.text(self) -> Text { "{@pot}_{@right}_{@forward}_{@turn}" }

fn parse_entry(text: Str) -> Entry? {
  [pot, right, forward, turn] = text.split('_').list() else return none
  Entry {
    pot: try pot.to_int(),
    right: try right.to_int(),
    forward: try forward.to_int(),
    turn: try Strip.of(try turn.to_int()),
  }
}

// It's none if the pot would be far outside the kiln.
fn Entry.place_from(self, home: Disc) -> Place? {
  center = Point {
    x: try Coordinate.of(try @right.checked_add(home.center.x)),
    y: try Coordinate.of(try @forward.checked_add(home.center.y)),
  }

  Place { home, disc: Disc { ..home, center }, turn: @turn }
}

// It's none if no pot is moved or turned.
pub fn write(layout: Layout) -> Text? {
  var entries = List<Text>()
  for i, place in layout.places {
    if place.is_moved() or place.turn != 0 { entries.push(entry_for(i, place).text()) }
  }

  if entries.is_empty() { none } else { entries.join(".") }
}

// The same pots, set as the text says. It's none unless all of the text can be used.
pub fn parse(text: Str, current: Layout) -> Layout? {
  var places = current.places.map(place => Place { home: place.home, disc: place.home })
  var named = List<Int>()
  for part in text.split('.') {
    entry = try parse_entry(part)
    if not (1 <= entry.pot <= places.size) or named.has(entry.pot) { return none }
    named.push(entry.pot)
    places[entry.pot - 1] = try entry.place_from(places[entry.pot - 1].home)
  }

  current.with_places(places)
}
