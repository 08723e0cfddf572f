// The slopes that a line from one point can have, and still pass some others. Keeping just the
// least and the most saves going back over those points each time that the line grows.
import ./curve { Point, is_on_line }

// How far from a straight line rounding alone can put a point, in thousandths of a decibel.
pub const rounding_error = 3

data Slope { rise: Int, run: Int } where run > 0

pub type Slopes { least: Slope, most: Slope }

// Whether the line from one point to another has one of these slopes.
pub fn Slopes.reach(self, from: Point, to: Point) -> Bool {
  require from.time < to.time
  claim result == @allow(from, to)

  slope = Slope { rise: to.level - from.level, run: to.time - from.time }
  @least.is_at_most(slope) and slope.is_at_most(@most)
}

pub spec fn Slopes.allow(self, from: Point, to: Point) -> Bool {
  opaque

  (rise, run) = (to.level - from.level, to.time - from.time)
  run > 0 and @least.rise * run <= rise * @least.run and rise * @most.run <= @most.rise * run
}

pub spec fn Slopes.all_pass(self, from: Point, point: Point) -> Bool {
  every to: Point {
    if @allow(from, to) { is_on_line(from, point, to, rounding_error) }
  }
}

// Keeps the slopes that pass `point` too. None stands for every slope.
pub fn narrowed(allowed: Slopes?, from: Point, point: Point) -> Slopes {
  require from.time < point.time
  claim result.all_pass(from, point)
  claim if allowed is some(wider) {
    every to: Point {
      if result.allow(from, to) { wider.allow(from, to) }
    }
  }

  (rise, run) = (point.level - from.level, point.time - from.time)
  passing = Slopes {
    least: Slope { rise: rise - rounding_error, run },
    most: Slope { rise: rise + rounding_error, run },
  }

  prove passing.all_pass(from, point)
  if allowed is some(wider) { wider.shared_with(passing) } else { passing }
}

fn Slopes.shared_with(self, other: Slopes) -> Slopes {
  claim every from: Point {
    every to: Point {
      if result.allow(from, to) { @allow(from, to) and other.allow(from, to) }
    }
  }

  Slopes {
    least: if @least.is_at_most(other.least) { other.least } else { @least },
    most: if @most.is_at_most(other.most) { @most } else { other.most },
  }
}

fn Slope.is_at_most(self, other: Slope) -> Bool { @rise * other.run <= other.rise * @run }
