// The pots of kiln 1, for the tests of settings and links.
import ./geometry { Disc, Point }
import ./setting { Setting }

pub const homes: List<Disc> = [
  Disc { center: Point { x: 1507, y: -2419 }, radius: 688 },
  Disc { center: Point { x: -1539, y: -2225 }, radius: 667 },
  Disc { center: Point { x: 441, y: 999 }, radius: 599 },
  Disc { center: Point { x: -2070, y: 3134 }, radius: 681 },
]

pub fn own() -> Setting { Setting(homes) }
