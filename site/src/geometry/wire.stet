// Reshapes a line as if it were a wire that can bend and stretch, but can only turn so tightly.
// It's pulled a little at a time, and each time it gives as little as it can.
import ./line { Line, step }
import ./point { Point, Pose, turn_between }
import ./steering { turn_radius }

// How far the wire is pulled at a time, and how often it's adjusted before that's given up.
const stride = 24.0
const most_adjustments = 12

// How near a pin counts as on it.
const tolerance = 0.05

// A higher number makes the wire readier to stretch than to bend.
const stiffness = 0.2

// A pull on an end is felt this far along a line, and further if it's a long pull.
const pull_reach = 480.0

// The same goes for a pull in between, which is felt about as far as the nearer end.
const least_bend_reach = 180.0
const most_bend_reach = 320.0

// A line that keeps its number of steps can't grow by more than this.
const most_growth = 1.2

// How tightly a line may turn, and whether its end may face any way.
pub data Give { radius: F64, end_can_swivel: Bool = false }

// Moves one place on a line, and leaves its ends where they are. All three of these return none if
// the line can't bend enough.
pub fn bent(line: Line, index: Int, offset: Point, give: Give) -> Line? {
  if index == 0 or index == line.steps() { return none }

  // A long part beside a short one would swing out like a lever, so it only bends nearby.
  nearer_end = F64(min(index, line.steps() - index)) * step
  reach = (
    (nearer_end.clamp(least_bend_reach, most_bend_reach) + 0.5 * offset.length()) / step
  ).to_int_clamped()
  (from, to) = (max(index - reach, 0), min(index + reach, line.steps()))
  held = line.poses[index]
  can_swivel = give.end_can_swivel and to == line.steps()
  spliced(line, from, to, give.radius, line.poses[from], [
    Pin { index: index - from, to: Pose { ..held, at: held.at + offset }, can_swivel: true },
    Pin { index: to - from, to: line.poses[to], can_swivel },
  ])
}

pub fn with_start(line: Line, start: Pose, give: Give) -> Line? {
  to = min(steps_felt(start.at - line.start().at), line.steps())
  can_swivel = give.end_can_swivel and to == line.steps()
  spliced(line, 0, to, give.radius, start, [Pin { index: to, to: line.poses[to], can_swivel }])
}

pub fn with_end(line: Line, end: Pose, give: Give) -> Line? {
  from = max(line.steps() - steps_felt(end.at - line.end().at), 0)
  pin = Pin { index: line.steps() - from, to: end, can_swivel: give.end_can_swivel }
  spliced(line, from, line.steps(), give.radius, line.poses[from], [pin])
}

// Opens out each turn that's tighter than a radius, a little at a time, or returns none if there's
// no room to. The ends stay where they are, and so does the number of steps.
pub fn opened_out(line: Line, radius: F64) -> Line? {
  var wire = Wire.of(line, radius)
  end = Pin { index: line.steps(), to: line.end() }
  for share in [0.7, 0.75, 0.8, 0.85, 0.9, 0.95, 1.0] {
    for edit arc in wire.arcs {
      arc.most_curvature = min(arc.most_curvature, 1.0 / (share * radius))
      arc.length = max(arc.length, arc.turn.abs() / arc.most_curvature)
    }

    if not wire.reach([end]) { return none }
  }

  if wire.length() > most_growth * line.length() { none } else { wire.line_to(end, line.steps()) }
}

fn steps_felt(offset: Point) -> Int {
  ((pull_reach + 1.5 * offset.length()) / step).to_int_clamped()
}

// The line with just one part of it pulled.
fn spliced(line: Line, from: Int, to: Int, radius: F64, start: Pose, pins: [Pin]) -> Line? {
  part = try pulled(line.part(from, to), radius, start, pins)
  Line { poses: line.poses[..from].list() + part.poses + line.poses[to + 1..].list() }
}

// Where a place on the line has to go. If it can swivel, it may face any way there.
data Pin { index: Int, to: Pose, can_swivel: Bool = false }

// The last pin has to be at the line's end.
fn pulled(line: Line, radius: F64, start: Pose, pins: [Pin]) -> Line? {
  all_pins = [Pin { index: 0, to: start }].list() + pins
  distance = all_pins.map(pin => gap_between(line.poses[pin.index], pin.to)).max() else 0.0
  var wire = Wire.of(line, radius)
  for done in 1..=max((distance / stride).ceil().to_int_clamped(), 1) {
    share = if F64(done) * stride < distance { F64(done) * stride / distance } else { 1.0 }
    on_the_way =
      all_pins.map(pin => Pin { ..pin, to: between(line.poses[pin.index], pin.to, share) })
    wire.start = on_the_way[0].to
    if not wire.reach(on_the_way[1..]) { return none }
  }

  wire.start = start
  wire.line_to(pins[pins.size - 1], max((wire.length() / step).round().to_int_clamped(), 1))
}

fn gap_between(one: Pose, other: Pose) -> F64 {
  one.at.distance_to(other.at) + turn_radius * turn_between(one.angle, other.angle).abs()
}

fn between(from: Pose, to: Pose, share: F64) -> Pose {
  Pose {
    at: from.at.mix(to.at, share),
    angle: from.angle + turn_between(from.angle, to.angle) * share,
  }
}

// A step of the line. One that's taut is turning as tightly as it can. One that was too tight to
// begin with may stay so.
data Arc { length: F64, turn: F64, most_curvature: F64, is_taut: Bool = false }

type Wire { start: Pose, arcs: List<Arc> }

fn Wire.of(line: Line, radius: F64) -> Wire {
  arcs = List.filled_by(line.steps(), index => {
    (from, to) = (line.poses[index], line.poses[index + 1])
    turn = turn_between(from.angle, to.angle)

    // An arc is a little longer than its chord.
    length = from.at.distance_to(to.at) * (1.0 + turn * turn / 24.0)
    Arc { length, turn, most_curvature: max(1.0 / radius, turn.abs() / length) }
  })

  Wire { start: line.start(), arcs }
}

fn Wire.length(self) -> F64 { @arcs.sum(arc => arc.length) }

fn Wire.poses(self) -> List<Pose> {
  var poses: List<Pose> = [@start]
  for index, arc in @arcs { poses.push(poses[index].advanced(arc.length, arc.turn)) }
  poses
}

// This is Newton's method. Returns false if it doesn't get the wire onto the pins.
fn Wire.reach(edit self, pins: [Pin]) -> Bool {
  for edit arc in @arcs { arc.is_taut = false }
  for _ in 0..most_adjustments {
    poses = @poses()
    demands = pins.flat_map(pin => @demands_of(pin, poses))
    if demands.all(demand => demand.amount.abs() < tolerance) { return true }
    @adjust(least_change(demands))
  }

  false
}

// Each arc can be changed in two ways, by bending and by stretching. A change has two numbers for
// each, in units that all take the same effort.
fn Wire.units(self) -> List<(F64, F64)> {
  lever = stiffness * @length()
  @arcs.map(arc => (if arc.is_taut { 0.0 } else { arc.length.sqrt() / lever }, arc.length.sqrt()))
}

// How far the wire is from a pin in one respect, and how much each unit of a change would help.
data Demand { amount: F64, effects: List<F64> }

fn Wire.demands_of(self, pin: Pin, poses: [Pose]) -> List<Demand> {
  (pose, units) = (poses[pin.index], @units())
  var demands: List<Demand> = [
    pin.to.at.x - pose.at.x,
    pin.to.at.y - pose.at.y,
    turn_between(pose.angle, pin.to.angle) * turn_radius,
  ].map(amount => Demand { amount, effects: List.filled(2 * @arcs.size, 0.0) })

  for index, arc in @arcs[..pin.index] {
    (from, to) = (poses[index].at, poses[index + 1].at)
    (arm, along) = (pose.at - from.mix(to, 0.5), (to - from) / arc.length)

    // A taut arc stays taut, so stretching it turns the wire further.
    curvature = if arc.is_taut { arc.turn / arc.length } else { 0.0 }
    for respect, (by_turn, by_length) in [(-arm.y, along.x), (arm.x, along.y), (turn_radius, 0.0)] {
      demands[respect].effects[2 * index] = by_turn * units[index].0
      demands[respect].effects[2 * index + 1] = (by_length + by_turn * curvature) * units[index].1
    }
  }

  if pin.can_swivel { demands.truncate(2) }
  demands
}

// The smallest change that meets all of the demands. Each is met in a way that has no effect on
// those before it, as in Gram and Schmidt's process.
fn least_change(take demands: List<Demand>) -> List<F64> {
  var change = List.filled(demands[0].effects.size, 0.0)
  for first in 0..demands.size {
    Demand { amount, effects } = copy demands[first]
    size = dot(effects, effects)
    if size < 1e-9 { continue }
    add_times(edit change, effects, amount / size)
    for edit later in demands[first + 1..] {
      overlap = dot(later.effects, effects) / size
      add_times(edit later.effects, effects, -overlap)
      later.amount -= overlap * amount
    }
  }

  change
}

fn dot(one: [F64], other: [F64]) -> F64 {
  var total = 0.0
  for index, value in one { total += value * other[index] }
  total
}

fn add_times(edit sums: [F64], values: [F64], times: F64) {
  for index, value in values { sums[index] += value * times }
}

fn Wire.adjust(edit self, change: [F64]) {
  units = @units()
  for index in 0..@arcs.size {
    edit arc = @arcs[index]

    // Newton's method can ask for anything, but no arc may vanish or run away.
    growth = (1.0 + change[2 * index + 1] * units[index].1 / arc.length).clamp(0.5, 2.0)
    arc.length *= growth
    arc.turn += change[2 * index] * units[index].0
    arc.is_taut = arc.is_taut or arc.turn.abs() > arc.length * arc.most_curvature
    if arc.is_taut {
      arc.turn = (arc.length * arc.most_curvature).copysign(arc.turn)
    }
  }
}

// The wire in even steps again, with its end exactly on the pin.
fn Wire.line_to(self, end: Pin, steps: Int) -> Line {
  (corners, length) = (@poses(), @length())
  var poses: List<Pose> = [@start], index = 0, passed = 0.0
  for done in 1..steps {
    wanted = length * F64(done) / F64(steps)
    while passed + @arcs[index].length < wanted {
      (index, passed) = (index + 1, passed + @arcs[index].length)
    }

    share = (wanted - passed) / @arcs[index].length
    poses.push(corners[index].advanced(wanted - passed, @arcs[index].turn * share))
  }

  last = if end.can_swivel { Pose { ..end.to, angle: corners[@arcs.size].angle } } else { end.to }
  Line { poses: poses + [last] }
}
