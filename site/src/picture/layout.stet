// Where things are in the kitchen. The scene is scaled to fit its canvas, with x = 0 in the middle.
import ../rules/batch { waterline_at }

pub const width = 420.0
pub const height = 770.0

// The side of one site of the grid.
pub const site_size = 2.75

pub const rail_y = 22.0
pub const rim_y = 346.0
pub const surface_y = 368.0
pub const floor_y = 706.0
pub const counter_y = 752.0
pub const pot_radius = 146.0

// Where the grid's top row is when the string has been let down by this many rows.
pub fn string_top(depth: F64) -> F64 { surface_y + (depth - F64(waterline_at(0))) * site_size }
