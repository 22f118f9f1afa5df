// The field is a grid of holes that are one pace apart. x runs east, and y runs south.

pub const columns = 11
pub const rows = 9

pub type Column = Int where 0 <= it < columns
pub type Row = Int where 0 <= it < rows

pub data Hole { x: Column, y: Row }

// How far the wind shifts each knot from the average of its ties, in tenths of a pace.
pub data Wind { x: Int = 0, y: Int = 0 }

pub data Move { peg: Size, to: Hole }

pub const all_holes: List<Hole> =
  List.filled_by(columns * rows, i => Hole(i % columns, i / columns))

pub fn Hole.new(x: Column, y: Row) -> Hole { Hole { x, y } }

// The hole that's so many paces east and south, stopping at the edge of the field.
pub fn Hole.shifted(self, east: Int, south: Int) -> Hole {
  Hole((@x + east).clamp(0, columns - 1), (@y + south).clamp(0, rows - 1))
}

expect Hole(3, 4).shifted(1, -2) == Hole(4, 2)
expect Hole(10, 0).shifted(1, -1) == Hole(10, 0)
expect Set.of(all_holes).size == 99
