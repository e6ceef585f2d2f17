// The workshop's clocks and calendar, which the holds' deadlines and the promised days go by.
import tzdata
import ../share/workshop

pub const copenhagen = tzdata.load(workshop.time_zone) else panic("it's in the database")
