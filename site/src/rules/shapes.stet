// The drawings of a track, in a box that's 100 wide and 100 high.
import ./curve { Point, level_at }
import ./meters { clip_at }
import ./mix { Lane }
import ./project { Kind }
import ./units { Offset, Span, decibel, greatest_boost, silence, snap }
import ./viewport { percent }

const grid_step = 12 * decibel
const bars_across = 260

// A place in a drawing, from its top left corner.
pub data Spot { x: F64, y: F64 }

// The levels that a plot has room for, from the greatest boost down to `floor`.
pub data Scale { floor: Int } where floor < 0 and floor % grid_step == 0

pub fn Scale.fitting(lane: Lane) -> Scale {
  lowest = (lane.volume + lane.dips_alone + lane.by_hand).map(point => point.level).min() else 0
  Scale { floor: min((lowest - 1).floor_div(grid_step), -2) * grid_step }
}

// How far down the plot a level is, from 0 to 100.
pub fn Scale.percent(self, level: Int) -> F64 {
  100.0 * F64(greatest_boost - level) / F64(@range())
}

pub fn Scale.range(self) -> Int { greatest_boost - @floor }

// The nearest level in the plot that a point can have, to half a decibel.
pub fn Scale.nearest_offset(self, level: Int) -> Offset {
  snap(level.clamp(max(@floor, silence), greatest_boost), decibel / 2)
}

// The level of a point once the pointer has dragged it up by `rise`.
pub fn Scale.dragged(self, offset: Offset, rise: Int) -> Offset {
  // It goes no further than twice as far as the pointer, and never the other way.
  claim if @floor <= offset { min(2 * rise, 0) <= result - offset <= max(2 * rise, 0) }

  // Within the plot, it stays within a quarter of a decibel of the pointer.
  claim if max(@floor, silence) <= offset + rise <= greatest_boost {
    (result - offset - rise).abs() <= decibel / 4
  }

  if rise.abs() < decibel / 4 { offset } else { @nearest_offset(offset + rise) }
}

pub fn Scale.grid(self) -> List<Int> {
  step = if @range() > 6 * grid_step { 2 * grid_step } else { grid_step }
  List.filled_by((-@floor).ceil_div(step), i => -i * step)
}

// The corners of the part of a curve that's shown.
fn corners_in_view(curve: [Point], shown: Span, scale: Scale) -> List<Spot> {
  var points = curve.filter(point => shown.start < point.time < shown.end)
  points.insert(0, Point { time: shown.start, level: level_at(curve, shown.start) })
  points.push(Point { time: shown.end, level: level_at(curve, shown.end) })
  points.map(point => Spot { x: percent(shown, point.time), y: scale.percent(point.level) })
}

// That part of the curve, as the `points` of a polyline.
pub fn outline(curve: [Point], shown: Span, scale: Scale) -> Text {
  corners_in_view(curve, shown, scale)
    .map(spot => "{spot.x.to_fixed(2)},{spot.y.to_fixed(1)}")
    .join(" ")
}

// How many pixels `pointer` is from the nearest part of that outline, in a plot of this size.
pub fn distance_to_outline(
  curve: [Point],
  shown: Span,
  scale: Scale,
  width: F64,
  height: F64,
  pointer: Spot,
) -> F64 {
  corners = corners_in_view(curve, shown, scale)
    .map(spot => Spot { x: spot.x * width / 100.0, y: spot.y * height / 100.0 })
  List.filled_by(corners.size - 1, i => pointer.distance_to_line(corners[i], corners[i + 1])).min()
    else panic("an outline has two ends")
}

// The line stops at its ends, which have to differ.
fn Spot.distance_to_line(self, from: Spot, to: Spot) -> F64 {
  (across, down) = (to.x - from.x, to.y - from.y)
  (x, y) = (@x - from.x, @y - from.y)
  share = ((x * across + y * down) / (across * across + down * down)).clamp(0.0, 1.0)
  (x - share * across).hypot(y - share * down)
}

// A path of upright bars, each as tall as the track is loud there once `volume` is applied.
pub fn bars(lane: Lane, volume: [Point], shown: Span) -> Text {
  step = max(shown.length() / bars_across, 1)
  var path = ""
  for bar in shown.start.ceil_div(step)..=shown.end / step {
    time = bar * step
    clip = clip_at(lane, time) else continue
    height = bar_height(clip.loudness + level_at(volume, time)) * texture(lane.track.kind, bar)
    path.add(
      "M{percent(shown, time).to_fixed(2)} {(50.0 - height / 2.0).to_fixed(0)}v{height.to_fixed(0)}"
    )
  }

  path
}

// To the ear, a sound that's 10 dB quieter is about half as loud.
fn bar_height(level: Int) -> F64 {
  full_height_at = -14 * decibel
  min(100.0 * 2.0.pow(F64(level - full_height_at) / F64(10 * decibel)), 100.0)
}

// There's no recording to draw, so this just roughens the bars, and speech more than the rest.
fn texture(kind: Kind, bar: Int) -> F64 {
  roughness = if kind == :voice { 0.75 } else { 0.35 }
  1.0 - roughness * ((F64(bar) * 1.7).sin() * (F64(bar) * 0.43).cos()).abs()
}
