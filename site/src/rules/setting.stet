// How a kiln is set: where each pot stands, and how far it's turned.
import ./clearance
import ./coat { Strip, strip_count }
import ./draft
import ./geometry { Disc, Point, are_apart, kiln_radius }
import ./vapor

const most_moved = 2

// The least room that a pot needs, edge to edge. With this much between two pots, no wisp is in
// reach of both.
const pot_gap = 2 * vapor.reach
const wall_gap = 520
const flue_gap = 450
const firebox_gap = 1000

// A pot that's put down this near to its own place goes back there.
const home_reach = 200

// `home` is the pot's own place, and `turn` is in strips, clockwise as seen from above.
pub data Place { home: Disc, disc: Disc, turn: Strip = 0 }

pub fn Place.is_moved(self) -> Bool {
  claim result == (@disc.center.x != @home.center.x or @disc.center.y != @home.center.y)

  @disc.center != @home.center
}

// Where the pot would end up if it were put down at this point.
pub fn Place.landing(self, at: Point) -> Disc {
  claim result.radius == @home.radius
  claim result.center == if clearance.is_by(@home.center, at) { @home.center } else { at }

  if at.squared_distance(@home.center) <= home_reach * home_reach { return @home }
  Disc { ..@home, center: at }
}

pub type Refusal = two_are_moved | wall | flue | firebox | pot(index: Int)

pub type Setting { pub readonly places: List<Place> }
  // However the player sets a kiln, every pot stands clear and at most two are moved.
  claim clearance.all_stand_clear(@places.map(place => place.disc))
  claim @places.count(place => place.is_moved()) <= 2
  // The pots keep their sizes and their own places, so they can always be put back.
  claim every place in @places { place.disc.radius == place.home.radius }
  claim clearance.all_stand_clear(@places.map(place => place.home))
  claim every method {
    @places.map(place => place.home) == (old @places).map(place => place.home)
  }

// The kiln's own setting.
pub fn Setting.new(homes: [Disc]) -> Setting {
  proved require clearance.all_stand_clear(homes)
  claim result.places == homes.map(home => Place { home, disc: home, turn: 0 })

  Setting { places: homes.map(home => Place { home, disc: home }) }
}

// The same pots, all set at once, so that one may stand where another has left. It's none if that
// breaks a rule of setting.
pub fn Setting.with_places(self, take places: List<Place>) -> Setting? {
  proved require places.map(place => place.home) == @places.map(place => place.home)
  proved require every place in places { place.disc.radius == place.home.radius }
  claim (result is not none)
    == (clearance.all_stand_clear(places.map(place => place.disc))
      and places.count(place => place.is_moved()) <= 2)
  claim if result is some(setting) { setting.places == places }

  if places.count(place => place.is_moved()) > most_moved { return none }
  discs = places.map(place => place.disc)
  for i, disc in discs {
    if obstacle(disc, discs, own_index: i) is not none { return none }
  }

  Setting { places }
}

pub fn Setting.discs(self) -> List<Disc> {
  claim result == @places.map(place => place.disc) and vapor.has_room(result)

  @places.map(place => place.disc)
}

// Why a pot can't be put down at this point, or none if it can.
pub fn Setting.refusal(self, index: Int, at: Point) -> Refusal? {
  require 0 <= index < @places.size
  spec landed = @places[index].landing(at)
  spec is_third = landed != @places[index].home
    and not @places[index].is_moved()
    and @places.count(place => place.is_moved()) == 2

  // No fair move is refused, and the reason that's given is true.
  claim match result {
    none => not is_third
      and clearance.is_clear_of_kiln(landed)
      and (every i, other in @places { i == index or clearance.is_clear_of(landed, other.disc) })
    some(:two_are_moved) => is_third
    some(:wall) => not clearance.is_clear_of_wall(landed)
    some(:flue) => not clearance.is_clear_of_flue(landed)
    some(:firebox) => not clearance.is_clear_of_firebox(landed)
    some(:pot(i)) =>
      i != index and @places.get(i) is some(other) and not clearance.is_clear_of(landed, other.disc)
  }

  place = @places[index]
  disc = place.landing(at)
  is_first_move = disc != place.home and not place.is_moved()
  if is_first_move and @places.count(other => other.is_moved()) >= most_moved {
    return :two_are_moved
  }

  obstacle(disc, @discs(), own_index: index)
}

// What a pot on this disc would be too near. If it's one of `pots`, `own_index` says which.
pub fn obstacle(disc: Disc, pots: [Disc], own_index: Int? = none) -> Refusal? {
  if wall_room(disc) < 0 { return :wall }
  if not are_apart(disc, draft.flue, flue_gap) { return :flue }
  if not are_apart(disc, draft.firebox, firebox_gap) { return :firebox }
  for i, other in pots {
    if own_index != i and not are_apart(disc, other, pot_gap) { return :pot(i) }
  }

  none
}

// This is 0 if the pot has just the least gap from the wall, and negative if it has less. It's a
// difference of squares, so that nothing is rounded.
pub fn wall_room(disc: Disc) -> Int {
  furthest = kiln_radius - wall_gap - disc.radius
  furthest * furthest.abs() - disc.center.squared_distance(Point { x: 0, y: 0 })
}

// If the move is refused, the pot stays where it was.
pub fn Setting.put_down(edit self, index: Int, at: Point) {
  require 0 <= index < @places.size
  claim @places.size == old @places.size
  claim every i, was in old @places {
    is_put_down = i == index and old @refusal(index, at) is none
    @places[i] == if is_put_down { Place { ..was, disc: was.landing(at) } } else { was }
  }

  if @refusal(index, at) is none { @places[index].disc = @places[index].landing(at) }
}

// A negative number of strips turns it anticlockwise.
pub fn Setting.turn(edit self, index: Int, strips: Int) {
  require 0 <= index < @places.size
  claim @places.size == old @places.size
  claim every i, was in old @places {
    @places[i].disc == was.disc
      and @places[i].turn == (was.turn + if i == index { strips } else { 0 }).floor_mod(30)
  }

  @places[index].turn = (@places[index].turn + strips).floor_mod(strip_count)
}

// Puts every pot in its own place, turned by this much.
pub fn Setting.put_back(edit self, turns: [Strip]) {
  require turns.size == @places.size
  claim @is_unmoved_with(turns)

  for i, edit place in @places {
    place.disc = place.home
    place.turn = turns[i]
  }
}

pub fn Setting.is_unmoved_with(self, turns: [Strip]) -> Bool {
  @places.map(place => place.turn) == turns and not @places.any(place => place.is_moved())
}
