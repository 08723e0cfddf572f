// Times are whole milliseconds, and levels are whole thousandths of a decibel, so the rules are
// exact.

pub const second = 1000
pub const decibel = 1000

pub const latest_time = 10 * 60 * 60 * second
pub const silence = -60 * decibel
pub const deepest_dip = 40 * decibel
pub const greatest_boost = 12 * decibel

// How far rounding can move the lines between a curve's points, which is 0.01 dB.
pub const tolerance = decibel / 100

pub type Time = Int where 0 <= it <= latest_time

// How loud a clip is by itself, where 0 is full scale.
pub type Loudness = Int where silence <= it <= 0

// How far a dip lowers a track.
pub type Depth = Int where 0 <= it <= deepest_dip

// How far a point that was placed by hand raises a track.
pub type Offset = Int where silence <= it <= greatest_boost

// How far a track is raised in all, which is an offset less a depth.
pub type Level = Int where silence - deepest_dip <= it <= greatest_boost

pub data Span { start: Time, end: Time } where start < end

// Spans that only touch don't overlap.
pub fn Span.overlaps(self, start: Int, end: Int) -> Bool { @start < end and start < @end }

pub fn Span.shared_with(self, other: Span) -> Span? {
  if not @overlaps(other.start, other.end) { return none }
  Span { start: max(@start, other.start), end: min(@end, other.end) }
}

pub fn Span.has(self, time: Int) -> Bool { @start <= time < @end }

pub spec fn Span.contains(self, other: Span) -> Bool { @start <= other.start and other.end <= @end }

pub fn Span.length(self) -> Int { @end - @start }

// Rounds to the nearest multiple of `step`.
pub fn snap(amount: Int, step: Int) -> Int { (amount + step / 2).floor_div(step) * step }

// Converts a time to seconds, or a level to decibels.
pub fn whole_units(amount: Int) -> F64 { F64(amount) / 1000.0 }

// Converts seconds or decibels back, to the nearest thousandth. It's none if that won't fit.
pub fn thousandths(amount: F64) -> Int? { (amount * 1000.0).round().to_int() }

// What a level multiplies a signal by.
pub fn gain(level: Int) -> F64 { 10.0.pow(whole_units(level) / 20.0) }

pub fn clock_text(time: Int) -> Text {
  seconds = time / second
  "{seconds / 60}:{(seconds % 60).zero_pad(2)}.{(time % second / 10).zero_pad(2)}"
}

pub fn seconds_text(time: Int) -> Text { "{whole_units(time).to_fixed(2)} s" }

pub fn decibel_text(level: Int) -> Text {
  tenths = snap(level, decibel / 10)
  "{if tenths < 0 { "−" } else { "" }}{whole_units(tenths.abs()).to_fixed(1)} dB"
}

// The same, with a plus sign for a boost.
pub fn offset_text(level: Int) -> Text {
  "{if snap(level, decibel / 10) > 0 { "+" } else { "" }}{decibel_text(level)}"
}

expect clock_text(0) == "0:00.00" and clock_text(65_079) == "1:05.07"
expect thousandths(2.0006) == 2001 and thousandths(-0.5) == -500 and thousandths(1e300) is none
expect seconds_text(1250) == "1.25 s"
expect decibel_text(-12_340) == "−12.3 dB" and decibel_text(-20) == "0.0 dB"
expect offset_text(2500) == "+2.5 dB" and offset_text(20) == "0.0 dB"
expect gain(0) == 1.0 and gain(-20 * decibel).to_fixed(4) == "0.1000"
