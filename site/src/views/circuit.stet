// The shape of the racing circuit on which a report's slots are drawn, whether they're the table or
// one cycle. Places on it are given in laps from the start line, so 0.5 is halfway round and 1.25
// is a quarter of the way into the next lap.

pub data Point { x: F64, y: F64 }

const corners: List<(F64, F64)> = [
  (250, 30), (250, 30), (440, 30), (540, 18), (626, 52), (622, 128), (548, 140), (520, 190),
  (604, 226), (574, 288), (468, 284), (404, 226), (330, 236), (276, 280), (130, 280), (24, 284),
  (14, 196), (98, 176), (104, 116), (22, 96), (40, 24), (140, 30),
]

const steps = 720

// These are evenly spaced, so that every slot is as long as every other.
const centerline: List<Point> = evenly_spaced(rounded(corners.map(((x, y)) => Point { x, y })))

fn between(from: Point, to: Point, part: F64) -> Point {
  Point { x: from.x + (to.x - from.x) * part, y: from.y + (to.y - from.y) * part }
}

fn distance(from: Point, to: Point) -> F64 { (to.x - from.x).hypot(to.y - from.y) }

fn sides(points: [Point]) -> List<(Point, Point)> {
  List.filled_by(points.size, at => (points[at], points[(at + 1) % points.size]))
}

// Cutting every corner a few times leaves a smooth curve. This is Chaikin's method.
fn rounded(polygon: List<Point>) -> List<Point> {
  var points = polygon
  for _ in 0..5 {
    points =
      sides(points).flat_map(((from, to)) => [between(from, to, 0.25), between(from, to, 0.75)])
  }

  points
}

fn evenly_spaced(points: [Point]) -> List<Point> {
  spacing = sides(points).sum(((from, to)) => distance(from, to)) / F64(steps)
  var spaced = List<Point>(), covered = 0.0
  for (from, to) in sides(points) {
    length = distance(from, to)
    while spaced.size < steps and F64(spaced.size) * spacing < covered + length {
      spaced.push(between(from, to, (F64(spaced.size) * spacing - covered) / length))
    }

    covered += length
  }

  spaced
}

fn step_before(laps: F64) -> Int { (laps * F64(steps)).floor().to_int_clamped(0, 3 * steps) }

pub fn point_at(laps: F64) -> Point {
  step = step_before(laps)
  between(centerline[step % steps], centerline[(step + 1) % steps], laps * F64(steps) - F64(step))
}

fn written(point: Point) -> Text { "{point.x.to_fixed(2)} {point.y.to_fixed(2)}" }

// An SVG path along the track.
pub fn stretch(from: F64, to: F64) -> Text {
  var path = "M{written(point_at(from))}"
  for step in step_before(from) + 1..=step_before(to) {
    path.add("L{written(centerline[step % steps])}")
  }

  path + "L{written(point_at(to))}"
}

// An SVG transform that puts a shape on the track, with its x axis pointing the way of travel.
pub fn placed_at(laps: F64) -> Text {
  (here, ahead) = (point_at(laps), point_at(laps + 0.004))
  degrees = (ahead.y - here.y).atan2(ahead.x - here.x).to_degrees()
  "translate({written(here)}) rotate({degrees.to_fixed(1)})"
}

test "equal parts of a lap are equally long, even across the start line" {
  lengths = sides(centerline).map(((from, to)) => distance(from, to))
  expect centerline.size == steps and lengths.all(length => (length - lengths[0]).abs() < 0.02)
  expect distance(point_at(0.25), point_at(1.25)) < 0.001
}
