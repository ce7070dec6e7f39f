// Where marchers are sent in the middle of a move.
import ./drill { Marcher }
import ./edition { Entry, nearest_entry }
import ./field { Point }
import ./rounding { Grid }

// `from` and `to` are the spots that the performer's two directions lead to.
pub fn halfway_entry(grid: Grid, performer: Text, from: Point, to: Point) -> Entry {
  middle = Point { x: (from.x + to.x) / 2, y: (from.y + to.y) / 2 }
  nearest_entry(grid, Marcher { performer, position: middle })
}
