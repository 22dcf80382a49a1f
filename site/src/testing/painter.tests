// A slow model of a browser's painting. It's given SVG paths in the order that they're painted, and
// works out how high each bit of each strand ends up. It knows nothing of patches or layers.
import ../doodle/doodle { Doodle }
import ../doodle/layout { Layout }
import ../geometry/point { Point }
import ../picture/cord { cords_of }
import ../picture/paint { painted_patches }
import ../picture/surface { Surface }
import ../rules/leash { Leash }
import ../rules/plait { Level }
import ./paths { Segment, segments_of }

pub data Coat { leash: Leash, path: Text }

// The order in which the page paints. scene.tests checks that it does.
pub fn coats_of(surface: Surface) -> List<Coat> {
  painted_patches(surface)
    .flat_map(patch => patch.lower + patch.upper)
    .map(paths => Coat { leash: paths.leash, path: paths.outline })
}

// A quarter of a row of one strand, or less of a long row. Its height is the number of the last
// coat that paints it.
pub data Bit {
  leash: Leash,
  span: Int,
  row: Int,
  part: Int,
  parts: Int,
  level: Level,
  start: Point,
  middle: Point,
  end: Point,
  height: Int? = none,
}

// Any further apart than this, and one braid is passing over another or over itself.
pub fn are_one_plait(one: Bit, other: Bit) -> Bool {
  one.span == other.span and (one.row - other.row).abs() <= 9
}

// The bits are listed leash by leash, each from the hand to its dog. The cells say which are where.
pub type Painting { pub readonly bits: List<Bit>, cells: Map<(Int, Int), List<Int>> }

// A strand is 10.2 wide, so if another's middle is this near, one of them hides it.
const touching = 5.0

pub fn painting_of(doodle: Doodle) -> Painting {
  layout = Layout.of(doodle)
  var painting = Painting { bits: bits_of(layout), cells: Map() }
  for index in 0..painting.bits.size {
    painting.cells.get_or_insert(cell_of(painting.bits[index].middle), []).push(index)
  }

  for height, coat in coats_of(Surface.of(layout)) {
    for segment in segments_of(coat.path) { painting.paint(coat.leash, segment, height) }
  }

  if painting.bits.any(bit => bit.height is none) { panic("some of a strand isn't painted") }
  painting
}

fn bits_of(layout: Layout) -> List<Bit> {
  var bits = List<Bit>()
  for span in 0..layout.spines.size {
    for cord in cords_of(layout, span) {
      for row, level in cord.levels {
        length = cord.curve.point_at(F64(row)).distance_to(cord.curve.point_at(F64(row + 1)))
        parts = max(4, 2 * (length / (2.0 * touching)).ceil().to_int_clamped())
        for part in 0..parts {
          (place, size) = (F64(row) + F64(part) / F64(parts), 1.0 / F64(parts))
          bits.push(Bit {
            leash: cord.leash,
            span,
            row,
            part,
            parts,
            level,
            start: cord.curve.point_at(place),
            middle: cord.curve.point_at(place + size / 2.0),
            end: cord.curve.point_at(place + size),
          })
        }
      }
    }
  }

  bits.sorted_by(bit => Int(bit.leash))
}

// A segment has to be a half or a whole row of the strand whose color it has.
fn Painting.paint(edit self, leash: Leash, segment: Segment, height: Int) {
  var is_on_its_strand = false
  for first in @bits_near(segment.at(0.0)) {
    (part, parts) = (@bits[first].part, @bits[first].parts)
    for count in [parts / 2, parts] {
      if part % count != 0 or not @lie_along(leash, first, count, segment) { continue }
      for index in first..first + count { @bits[index].height = height }
      is_on_its_strand = true
    }
  }

  if not is_on_its_strand {
    panic("there's {leash.name} paint where that leash doesn't go")
  }
}

fn Painting.lie_along(self, leash: Leash, first: Int, count: Int, segment: Segment) -> Bool {
  first + count <= @bits.size and every done in 0..count {
    bit = @bits[first + done]
    bit.leash == leash
      and segment.goes_through(F64(done) / F64(count), bit.start)
      and segment.goes_through(F64(done + 1) / F64(count), bit.end)
  }
}

fn cell_of(point: Point) -> (Int, Int) {
  ((point.x / touching).floor().to_int_clamped(), (point.y / touching).floor().to_int_clamped())
}

pub fn Painting.bits_near(self, point: Point) -> List<Int> {
  (x, y) = cell_of(point)
  var found = List<Int>()
  for column in x - 1..=x + 1 {
    for row in y - 1..=y + 1 {
      for index in @cells.get((column, row)) else continue {
        if @bits[index].middle.distance_to(point) < touching { found.push(index) }
      }
    }
  }

  found
}

// The bits that one overlaps, apart from those just before and after it on its own strand.
pub fn Painting.overlapping(self, index: Int) -> List<Int> {
  bit = @bits[index]
  @bits_near(bit.middle).filter(it => @bits[it].leash != bit.leash or (it - index).abs() > 40)
}

pub fn Painting.is_above(self, one: Int, other: Int) -> Bool {
  (@bits[one].height else 0) > (@bits[other].height else 0)
}

// The places where a strand goes from under another to over it, or back, without first coming out
// to one side. There it seems to pass through. Each is given as the two bits that meet.
pub fn Painting.piercings(self) -> List<(Bit, Bit)> {
  var found = List<(Bit, Bit)>()
  for index in 1..@bits.size {
    (before, bit) = (@bits[index - 1], @bits[index])
    if before.leash != bit.leash or before.height == bit.height { continue }
    for other in @overlapping(index) {
      is_still_there = @bits[other].middle.distance_to(before.middle) < touching
      if is_still_there and @is_above(index, other) != @is_above(index - 1, other) {
        found.push((bit, @bits[other]))
      }
    }
  }

  found
}
