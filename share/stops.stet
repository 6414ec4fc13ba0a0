// The most stops that a trip can have.
pub const max_stops = 30
