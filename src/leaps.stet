// Leaps that take all the cursors in a window to the next wanted action at once. One addition does
// it, as its carry runs over the events in between.
import ./rows { Row, row_of }

// A cursor runs `through` some events, and survives if it stops at one of the `targets`. It also
// stops at the start of a possession, at a ruled-out action, and at a later cursor, whose stretch
// would be the tighter of the two. So no two cursors ever meet.
pub data Leap { through: Row, targets: Row }

pub inline fn Leap.of(cursors: Row, next: Row, starts: Row, ruled_out: Row) -> Leap {
  Leap {
    through: row_of(k => ~(cursors[k] | next[k] | starts[k] | ruled_out[k])),
    targets: row_of(k => next[k] & ~starts[k]),
  }
}

// Returns where these cursors land. They can be any of those that the leap was made for.
pub inline fn Leap.carry(self, cursors: Row) -> Row {
  row_of(k => (@through[k] +% (cursors[k] <<% 1)) & @targets[k])
}
