// The room that an edition has for notices. Every column is as wide as typeset.column_width.

pub type ColumnCount = Int where 1 <= it <= 5, "Choose from 1 to 5 columns."
pub type Depth = Int where 10 <= it <= 200, "Choose from 10 to 200 lines."

pub data PageSize { columns: ColumnCount, depth: Depth }
