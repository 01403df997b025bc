// How many rows a node may hold while rows move.

// The rows that each node may hold beyond its capacity. Where this is optional, none is no limit.
pub type ExtraRoom = Int where it >= 0

// The two are kept apart, since their sum may not fit in 64 bits.
pub data Limit { capacity: Size, extra: ExtraRoom }

pub fn Limit.allows(self, rows: Int) -> Bool {
  claim result == (rows <= @capacity + @extra)

  rows - @capacity <= @extra
}

pub fn limit_of(capacity: Size, extra_room: ExtraRoom?) -> Limit? {
  Limit { capacity, extra: try extra_room }
}
