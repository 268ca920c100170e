// The smallest window, which every screen is laid out to fit.
import ./grid

pub const columns = 80
pub const rows = 24

// Each square of a map is two cells wide, and the creek has a row below them.
pub const map_width = 2 * grid.columns
pub const map_height = grid.rows + 1

// A panel stands beside the map and its title.
pub const panel_column = map_width + 1
pub const panel_width = columns - panel_column
pub const panel_height = map_height + 1
