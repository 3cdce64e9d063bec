// The world is a grid of cells, numbered in rows from the top left. The table is along its bottom.
pub const columns = 144
pub const rows = 88
pub const cell_count = columns * rows

pub type Cell = Int where 0 <= it < cell_count
