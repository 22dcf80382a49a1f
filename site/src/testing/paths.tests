// Helpers that read SVG back, without the code that wrote it.
import ../geometry/point { Point }

// The text between each opening and the next quote.
pub fn quoted_after(opening: Str, svg: Str) -> List<Text> {
  svg.split_text(opening).list()[1..].map(rest => Text(rest.cut('"').0))
}

// The numbers in a path, a translation or a viewBox.
pub fn numbers_in(attribute: Str) -> List<F64> {
  var spaced = Text(attribute)
  for mark in ["translate(", ")", "M", "L", "C"] { spaced = spaced.replace(mark, " ") }
  words = spaced.split(' ').list().filter(it => it != "")
  words.map(it => it.to_float() else panic("{it} isn't a number"))
}

pub fn points_in(attribute: Str) -> List<Point> {
  numbers_in(attribute).chunks(2).map(pair => Point { x: pair[0], y: pair[1] })
}

// A cubic Bézier curve.
pub data Segment { from: Point, pull: Point, push: Point, to: Point }

pub fn Segment.at(self, share: F64) -> Point {
  rest = 1.0 - share
  @from * rest.powi(3)
    + @pull * (3.0 * rest * rest * share)
    + @push * (3.0 * rest * share * share)
    + @to * share.powi(3)
}

// Paths are written to a tenth of a pixel.
pub fn Segment.goes_through(self, share: F64, point: Point) -> Bool {
  @at(share).distance_to(point) < 0.08
}

// A path's curves. It may have straight lines too, but only ones that go nowhere.
pub fn segments_of(path: Str) -> List<Segment> {
  var segments = List<Segment>(), pen = Point {}
  commands = path.replace("M", ";M").replace("C", ";C").replace("L", ";L")
  for command in commands.split(';').list()[1..] {
    points = points_in(command)
    match (command[0], points[..]) {
      ('M', [_]) => {}
      ('L', [to]) if to.distance_to(pen) < 0.15 => {}
      ('C', [pull, push, to]) => segments.push(Segment { from: pen, pull, push, to })
      else => panic("the path has the command {command}")
    }

    pen = points[points.size - 1]
  }

  segments
}

// Whether a path is one line from the hand to a dog, and is made of just the painted segments.
pub fn runs_along(light: Str, painted: [Segment], hand: Point, dog: Point) -> Bool {
  segments = segments_of(light)
  (first, last) = (segments[0], segments[segments.size - 1])

  // Twelve strands are 15 wide where they come out of the hand.
  first.from.distance_to(hand) < 8.0
    and last.to.distance_to(dog) < 0.1
    and light.bytes.count(it => it == 'M') == 1
    and segments.size == painted.size
    and painted.all(segment => segments.has(segment))
}
