// The combined volume points, as they're exported.
import csv { Csv }
import fields
import json { Json }
import ./curve { has_point_at }
import ./mix { Lane }
import ./units { gain, second }

pub type Thousandths = Decimal(3)
pub type Gain = Decimal(5)

pub table FrameRate | label: Str | frames: Int | seconds: Int {
  ntsc_film         | "23.976"   | 24_000      | 1001
  film              | "24"       | 24          | 1
  pal               | "25"       | 25          | 1
  ntsc              | "29.97"    | 30_000      | 1001
  web               | "30"       | 30          | 1
  fast_pal          | "50"       | 50          | 1
  fast_ntsc         | "59.94"    | 60_000      | 1001
  fast_web          | "60"       | 60          | 1
}

pub type Placement = automatically | by_hand

// Two tracks may have the same name, so each row also has its track's number, counted from the top.
pub data Row {
  track_number: Int,
  track: Text,
  seconds: Thousandths,
  frame: Int,
  decibels: Thousandths,
  gain: Gain,
  placed: Placement,
}

pub Row is Csv
pub Row is Json
pub Row is fields.Fields

pub fn rows(lanes: [Lane], rate: FrameRate) -> List<Row> {
  var listed = List<Row>()
  for index, lane in lanes {
    if not lane.is_automated() { continue }
    for point in lane.volume {
      listed.push(Row {
        track_number: index + 1,
        track: lane.track.name,
        seconds: Thousandths.units(point.time),
        frame: nearest_frame(point.time, rate),
        decibels: Thousandths.units(point.level),
        gain: Gain.from_float(gain(point.level), :half_up) else panic("a gain is less than 4"),
        placed: if has_point_at(lane.by_hand, point.time) { :by_hand } else { :automatically },
      })
    }
  }

  listed
}

fn nearest_frame(time: Int, rate: FrameRate) -> Int {
  period = rate.seconds * second
  (time * rate.frames + period / 2) / period
}

pub fn as_csv(listed: [Row]) -> Text {
  var writer = csv.Writer.for_people(',')
  writer.write_header<Row>()
  for row in listed {
    writer.write_record(row) catch _ { panic("a row matches its own header") }
  }

  writer.take_text()
}

pub fn as_json(listed: List<Row>) -> Text { json.pretty(json.encode(listed)) }

expect nearest_frame(3600 * second, :ntsc) == 107_892
expect nearest_frame(19, :pal) == 0 and nearest_frame(21, :pal) == 1
