// The combined volume points, as they're exported.
import csv { Csv }
import fields
import json { Json }
import ./curve { Point, has_point_at, is_in_order }
import ./mix { Lane }
import ./project { Project }
import ./units { Time, gain, second }

pub type Thousandths = Decimal(3)
pub type Gain = Decimal(5)

pub table FrameRate | label: Str | frames: Int | seconds: Int {
  ntsc_film         | "23.976"   | 24_000      | 1001
  film              | "24"       | 24          | 1
  pal               | "25"       | 25          | 1
  ntsc              | "29.97"    | 30_000      | 1001
  web               | "30"       | 30          | 1
  fast_pal          | "50"       | 50          | 1
  fast_ntsc         | "59.94"    | 60_000      | 1001
  fast_web          | "60"       | 60          | 1
}

pub type Placement = automatically | by_hand

// Two tracks may have the same name, so each row also has its track's number, counted from the top.
pub data Row {
  track_number: Int,
  track: Text,
  seconds: Thousandths,
  frame: Int,
  decibels: Thousandths,
  gain: Gain,
  placed: Placement,
}

pub Row is Csv
pub Row is Json
pub Row is fields.Fields

// The row says what the point does, and is marked if one was placed by hand at that time. Its gain
// is only tested.
spec fn Row.describes(self, lane: Lane, point: Point, rate: FrameRate) -> Bool {
  @track == lane.track.name
    and @seconds.units == point.time
    and @decibels.units == point.level
    and is_nearest_frame(@frame, point.time, rate)
    and (@placed == :by_hand) == any placed in lane.by_hand { placed.time == point.time }
}

spec fn is_nearest_frame(frame: Int, time: Int, rate: FrameRate) -> Bool {
  opaque

  2 * (frame * rate.seconds * second - time * rate.frames).abs() <= rate.seconds * second
}

spec fn Row.is_before(self, other: Row) -> Bool {
  @track_number < other.track_number
    or (@track_number == other.track_number and @seconds.units < other.seconds.units)
}

pub fn rows(lanes: [Lane], rate: FrameRate) -> List<Row> {
  // There's a row for each point of each curve, and no other.
  claim every index, lane in lanes {
    if lane.is_automated() {
      every point in lane.volume {
        any row in result {
          row.track_number == index + 1 and row.describes(lane, point, rate)
        }
      }
    }
  }

  claim every row in result {
    lanes.get(row.track_number - 1) is some(lane)
      and lane.is_automated()
      and any point in lane.volume { row.describes(lane, point, rate) }
  }

  // They're in order of track and then of time, so none is repeated.
  claim if every lane in lanes { is_in_order(lane.volume) } {
    every i in 1..result.size { result[i - 1].is_before(result[i]) }
  }

  var listed = List<Row>()
  for index, lane in lanes {
    if not lane.is_automated() { continue }
    for point in lane.volume {
      listed.push(Row {
        track_number: index + 1,
        track: lane.track.name,
        seconds: Thousandths.units(point.time),
        frame: nearest_frame(point.time, rate),
        decibels: Thousandths.units(point.level),
        gain: Gain.from_float(gain(point.level), :half_up) else panic("a gain is less than 4"),
        placed: if has_point_at(lane.by_hand, point.time) { :by_hand } else { :automatically },
      })
    }
  }

  listed
}

// Each point that was placed by hand is exported for its own track, at its own time, and marked.
pub proof fn every_touch_is_exported(project: Project, rate: FrameRate) {
  claim if mix.lanes(project) returns lanes and rows(lanes, rate) returns listed {
    every _, point in project.points {
      any row in listed {
        lanes.get(row.track_number - 1)?.id == point.track
          and row.seconds.units == point.time
          and row.placed == :by_hand
      }
    }
  }

  prove if mix.lanes(project) returns lanes {
    every _, point in project.points {
      any lane in lanes {
        lane.id == point.track
          and lane.is_automated()
          and has_point_at(lane.by_hand, point.time)
          and has_point_at(lane.volume, point.time)
      }
    }
  }
}

fn nearest_frame(time: Time, rate: FrameRate) -> Int {
  claim is_nearest_frame(result, time, rate)

  period = rate.seconds * second
  (time * rate.frames + period / 2) / period
}

pub fn as_csv(listed: [Row]) -> Text {
  var writer = csv.Writer.for_people(',')
  writer.write_header<Row>()
  for row in listed {
    writer.write_record(row) catch _ { panic("a row matches its own header") }
  }

  writer.take_text()
}

pub fn as_json(listed: List<Row>) -> Text { json.pretty(json.encode(listed)) }

expect nearest_frame(3600 * second, :ntsc) == 107_892
expect nearest_frame(19, :pal) == 0 and nearest_frame(21, :pal) == 1
