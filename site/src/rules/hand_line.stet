// The dashed line through a track's own points, which the dips are taken off.
import ./curve { Point, is_in_order }
import ./project { Id, Project }

// The line has all of the track's hand-placed points, in order, and no others.
pub spec fn is_hand_line(line: [Point], project: Project, id: Id) -> Bool {
  is_in_order(line)
    and (every _, placed in project.points {
      placed.track != id or line.has(Point { time: placed.time, level: placed.offset })
    })
    and (every point in line {
      any _, placed in project.points {
        placed.track == id and placed.time == point.time and placed.offset == point.level
      }
    })
}

pub fn hand_line(project: Project, id: Id) -> List<Point> {
  claim is_hand_line(result, project, id)

  var line = List<Point>()
  for _, point in project.points {
    invariant every key, placed in project.points {
      _rest.has(key)
        or placed.track != id
        or line.has(Point { time: placed.time, level: placed.offset })
    }

    invariant every each in line {
      any key, placed in project.points {
        not _rest.has(key)
          and placed.track == id
          and placed.time == each.time
          and placed.offset == each.level
      }
    }

    invariant every i in 0..line.size {
      every j in 0..line.size { i == j or line[i].time != line[j].time }
    }

    if point.track == id { line.push(Point { time: point.time, level: point.offset }) }
  }

  line.sorted_by(point => point.time)
}
