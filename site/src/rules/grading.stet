// What was ordered for a pot, and how well its coat meets that.
import ./coat { Coat, Finish, Grains, Strip, finish_of, strip_count }
import ./scorecard

// An order asks for gloss on one third of a pot, starting at `first_strip`, and for bare clay on
// the third that's opposite.
pub data Order { first_strip: Strip }

// The band and the dots turn with their pot, which is clockwise as seen from above.
pub fn Order.turned(self, strips: Strip) -> Order {
  claim result.first_strip == (@first_strip + strips) % 30

  Order { first_strip: (@first_strip + strips) % strip_count }
}

pub type Wish = gloss | bare | either

pub fn Order.wish_for(self, strip: Strip) -> Wish {
  claim (result == :gloss) == scorecard.is_under_band(@first_strip, strip)
  claim (result == :bare) == scorecard.is_under_dots(@first_strip, strip)

  match (strip - @first_strip).floor_mod(strip_count) {
    0..=9 => :gloss
    15..=24 => :bare
    else => :either
  }
}

table points_for(wish: Wish, finish: Finish) -> Int {
  :gloss  | :gloss => 10
  :gloss  | :thin  => 5
  :gloss  | :drips => 2
  :bare   | :thin  => -2
  :bare   | :gloss => -6
  :bare   | :drips => -10
  :either | :drips => -5
  _       | _      => 0
}

fn strip_points(order: Order, glaze: Coat, strip: Strip) -> Int {
  claim result == scorecard.points(order.first_strip, strip, glaze[strip])

  points_for(order.wish_for(strip), finish_of(glaze[strip]))
}

pub type Score = Int where 0 <= it <= 100

pub fn score(order: Order, glaze: Coat) -> Score {
  // Every strip counts, whichever way it faces.
  claim result == max(0, scorecard.total(order.first_strip, glaze, 30))

  // No flaw can hide at the back, and a pot that has none gets full marks.
  claim (result == 100) == scorecard.is_as_ordered(order.first_strip, glaze)

  // Doing nothing earns nothing.
  claim if glaze.all(grains => grains == 0) { result == 0 }

  var points = 0
  for strip in 0..strip_count { points += strip_points(order, glaze, strip) }

  max(0, points)
}

// The score under whichever order suits this coat best. It's many times quicker than trying each,
// since turning an order by one strip changes what's wished of only four.
pub fn best_score(glaze: Coat) -> Int {
  finishes = glaze.map(finish_of)
  first = Order { first_strip: 0 }
  var points = 0
  for strip in 0..strip_count { points += points_for(first.wish_for(strip), finishes[strip]) }

  var best = max(0, points)
  for start in 0..strip_count {
    points += gain(:gloss, finishes[(start + 10) % strip_count]) - gain(:gloss, finishes[start])
    points += gain(:bare, finishes[(start + 25) % strip_count])
      - gain(:bare, finishes[(start + 15) % strip_count])
    best = max(best, points)
  }

  best
}

fn gain(wish: Wish, finish: Finish) -> Int {
  points_for(wish, finish) - points_for(:either, finish)
}

pub table Flaw | remark: Str {
  bare_patch   | "Bare patches."
  thin_patch   | "Thin in places."
  stray_glaze  | "Glaze on its bare side."
  drips        | "Drips."
}

table is_flaw(flaw: Flaw, wish: Wish, finish: Finish) -> Bool {
  :bare_patch  | :gloss | :bare                     => true
  :thin_patch  | :gloss | :thin                     => true
  :stray_glaze | :bare  | :thin or :gloss or :drips => true
  :drips       | _      | :drips                    => true
  _            | _      | _                         => false
}

// The player is told of a flaw exactly when it costs points.
claim every wish: Wish {
  every finish: Finish {
    Flaw.all.any(flaw => is_flaw(flaw, wish, finish))
      == Finish.all.any(other => points_for(wish, other) > points_for(wish, finish))
  }
}

pub fn flaws(order: Order, glaze: Coat) -> List<Flaw> {
  claim result.is_empty() == scorecard.is_as_ordered(order.first_strip, glaze)

  strips = List.filled_by(strip_count, strip => (order.wish_for(strip), finish_of(glaze[strip])))
  Flaw.all.filter(flaw => strips.any(((wish, finish)) => is_flaw(flaw, wish, finish)))
}

pub table Grade | label: Str {
  prize         | "Prize pot"
  good          | "Good"
  flawed        | "Flawed"
  spoiled       | "Spoiled"
}

pub const good_from = 70

pub table grade_of(points: Score) -> Grade {
  90..=100 => :prize
  70..=89  => :good
  40..=69  => :flawed
  else     => :spoiled
}

claim every points: Score {
  (grade_of(points) == :spoiled) == (points < 40)
    and (grade_of(points) == :good) == (70 <= points < 90)
    and (grade_of(points) is :good | :prize) == (points >= good_from)
    and (grade_of(points) == :prize) == (points >= 90)
}

// A firing's score is the mean of its pots', rounded down, so that 100 means every pot is perfect.
pub fn mean(scores: [Score]) -> Score {
  require scores.size > 0
  claim result * scores.size <= scores.sum() < (result + 1) * scores.size
  claim (result == 100) == scores.all(points => points == 100)

  scores.sum() / scores.size
}
