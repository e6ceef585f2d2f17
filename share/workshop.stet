// A hold's deadline is set and shown in this zone, wherever the server or the reader is.
pub const time_zone = "Europe/Copenhagen"
