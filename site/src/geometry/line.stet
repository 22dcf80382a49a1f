import json { Json }

import ./point { Point, Pose, turn_between }

// About how far apart a line's poses are.
pub const step = 8.0

// A smooth line that has a direction. A place on it is the index of one of its poses.
pub data Line { poses: List<Pose> } where poses.size >= 2
pub Line is Json

pub fn Line.steps(self) -> Int { @poses.size - 1 }
pub fn Line.length(self) -> F64 { F64(@steps()) * step }
pub fn Line.start(self) -> Pose { @poses[0] }
pub fn Line.end(self) -> Pose { @poses[@steps()] }
pub fn Line.part(self, from: Int, to: Int) -> Line { Line { poses: @poses[from..to + 1].list() } }

// The other line has to start where this one ends.
pub fn Line.then(self, other: Line) -> Line { Line { poses: @poses + other.poses[1..].list() } }

// The pose at a share of the way along, from 0 to 1.
pub fn Line.pose_at(self, share: F64) -> Pose {
  place = share * F64(@steps())
  index = place.floor().to_int_clamped(0, @steps() - 1)
  (before, after, past) = (@poses[index], @poses[index + 1], place - F64(index))
  Pose {
    at: before.at.mix(after.at, past),
    angle: before.angle + turn_between(before.angle, after.angle) * past,
  }
}

// The place that's nearest to a point.
pub fn Line.nearest(self, point: Point) -> Int {
  var best = 0, least = F64.infinity()
  for index, pose in @poses {
    distance = pose.at.distance_to(point)
    if distance < least { (best, least) = (index, distance) }
  }

  best
}

// Where someone stops who sets off from a place, and keeps going while that brings a point nearer.
pub fn Line.nearest_from(self, from: Int, point: Point) -> Int {
  var place = from
  for way in [-1, 1] {
    while @poses.get(place + way) is some(next)
        and next.at.distance_to(point) < @poses[place].at.distance_to(point) {
      place += way
    }
  }

  place
}

pub fn Line.distance_to(self, point: Point) -> F64 { @poses[@nearest(point)].at.distance_to(point) }

// This is quicker than finding the distance, since it skips the poses that can't be near enough.
pub fn Line.passes_within(self, reach: F64, point: Point) -> Bool {
  var index = 0
  while index < @poses.size {
    excess = @poses[index].at.distance_to(point) - reach
    if excess <= 0.0 { return true }
    index += (excess / (1.2 * step)).to_int_clamped(1, @poses.size)
  }

  false
}
