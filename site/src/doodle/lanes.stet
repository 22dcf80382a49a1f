// How wide a braid is. Each of its strands lies in a lane.

// The distance between neighboring strands at a junction.
pub const lane_width = 8.8

// Strands pull closer together where they're plaited.
pub const plaited_lane_width = 7.9

// How far a plait's outermost strands are from its spine.
pub fn reach_of(strands: Int) -> F64 { F64(strands - 1) * plaited_lane_width / 2.0 }
