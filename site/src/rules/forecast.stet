// What a scoop would do if it were thrown now, found by sending a few wisps ahead.
import ./coat { Coat }
import ./geometry { Disc, Point }
import ./vapor { Wisp }

const ticks_between_points = 4

// There's a trail for each wisp, and a coat for each pot.
pub data Forecast { trails: List<List<Point>>, coats: List<Coat> }

// The whole scoop is shared among `wisp_count` wisps. Fewer are quicker, and less exact.
pub fn Forecast.new(pots: [Disc], thrown_at: Int, wisp_count: Int) -> Forecast {
  proved require vapor.has_room(pots)

  var trails = List<List<Point>>(), coats = List.filled(pots.size, coat.bare_coat())
  for number in 0..wisp_count {
    var wisp = Wisp { ..Wisp(number), load: vapor.grains_per_scoop / wisp_count }
    var trail = List<Point>()
    proof vapor.fire_is_outside(pots, wisp.at)
    while wisp.is_airborne() {
      if wisp.has_risen() and wisp.age % ticks_between_points == 0 { trail.push(wisp.at) }
      _ = wisp.drift(thrown_at + wisp.age, pots, edit coats)
    }

    trails.push(trail)
  }

  Forecast { trails, coats }
}
