// Strokes that are made up at random.
import random { Rng }

import ../doodle/layout { Layout }
import ../doodle/sheet { Sheet }
import ../geometry/line { Line }
import ../geometry/point { Point, Pose }

fn between(edit rng: Rng, low: F64, high: F64) -> F64 { low + (high - low) * rng.float() }

fn either_way(edit rng: Rng) -> F64 {
  if rng.chance(0.5) { 1.0 } else { -1.0 }
}

// A wavy line from the hand to the far end of the sheet.
pub fn meander(sheet: Sheet, edit rng: Rng) -> List<Point> {
  far_end = if sheet == :wide {
    Point { x: 1180.0, y: 350.0 }
  } else {
    Point { x: 340.0, y: 950.0 }
  }

  // On a tall sheet, the first wave has to swing away from the walker's legs.
  way = if sheet == :wide { either_way(edit rng) } else { -1.0 }
  (sway, waves) = (between(edit rng, 60.0, 120.0) * way, between(edit rng, 6.0, 11.0))
  List.filled_by(61, index => {
    share = F64(index) / 60.0
    pose = Pose { at: sheet.hand.mix(far_end, share), angle: (far_end - sheet.hand).angle() }
    pose.beside(sway * (share * waves).sin() * min(share * 4.0, 1.0))
  })
}

// A curved stroke from anywhere on a braid.
pub fn sprig(layout: Layout, edit rng: Rng) -> List<Point> {
  start = anywhere(layout, edit rng)
  var pose = Pose {
    at: start.at,
    angle: start.angle + between(edit rng, 0.6, 1.2) * either_way(edit rng),
  }

  (curl, steps) = (between(edit rng, -0.09, 0.09), rng.between(9, 19))
  var points: List<Point> = [pose.at]
  for _ in 0..steps {
    pose = pose.advanced(16.0, curl)
    points.push(pose.at)
  }

  points
}

// A stroke that bows out between two places on the trunk.
pub fn arch(trunk: Line, edit rng: Rng) -> List<Point> {
  from = trunk.pose_at(between(edit rng, 0.28, 0.38)).at
  to = trunk.pose_at(between(edit rng, 0.7, 0.78)).at
  height = from.distance_to(to) * between(edit rng, 0.25, 0.36) * either_way(edit rng)
  List.filled_by(25, index => {
    share = F64(index) / 24.0
    on_chord = Pose { at: from.mix(to, share), angle: (to - from).angle() }
    on_chord.beside(height * 4.0 * share * (1.0 - share))
  })
}

// Somewhere on a braid that isn't crowded by junctions.
fn anywhere(layout: Layout, edit rng: Rng) -> Pose {
  weights = layout.spines.map(spine => spine.length().powi(2))
  span = rng.weighted(weights) else panic("there's a trunk")
  layout.spines[span].pose_at(between(edit rng, 0.3, 0.85))
}
