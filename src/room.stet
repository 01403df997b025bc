// How many rows a node may hold while rows move.

// The rows that each node may hold beyond its capacity. Where this is optional, none is no limit.
pub type ExtraRoom = Int where it >= 0
