// Who is working on a repair, as it's saved.

// Of two repairs that are on stands, the one that was started first has the lower `turn`. `since`
// can't tell that if both came in one instant, or the clock was set back.
pub data Stand { mechanic_id: Text, since: Moment, turn: Int }
