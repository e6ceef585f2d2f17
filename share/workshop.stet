// Deadlines, promised days and the time that a repair was started go by this zone, wherever the
// server or the reader is.
pub const time_zone = "Europe/Copenhagen"
