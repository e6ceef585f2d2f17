// These tests break each rule on purpose. The mutations never do, so nothing else would notice if a
// rule were weakened or removed.
import ../share/load { Load }
import ./loaner { Bike }

const trike = Bike { name: "Trike", model: "", capacity: Load { seats: 2, kilos: 40 } }

// Returns the name of the rule that stops this user's edit, if any does. Mads is the mechanic.
fn broken_rule(user_id: Str, make_edit: fn(edit State)) -> Text? {
  before = State {}
  role: Role = if user_id == "mads" { :mechanic } else { :customer }
  var after = copy before, tx = saved_state.fake_tx(user_id, Moment.epoch(), role.rank())
  make_edit(edit after)
  saved_state.run_rules(before, after, edit tx)
  tx.broken_rule.map(rule => "{rule.text()}")
}

test "only a mechanic can set someone else's name" {
  expect broken_rule(each("ann", "mads"), db => db.names.put("ann", "Ann")) is none
  expect broken_rule("bo", db => db.names.put("ann", "Ann"))
    == "only a mechanic can set someone else's name"
}

test "only a mechanic can change a loaner" {
  rule = "only a mechanic can change a loaner"
  expect broken_rule("mads", db => db.loaners.put("new", Loaner { bike: trike })) is none
  expect broken_rule("ann", db => db.loaners.put("new", Loaner { bike: trike })) == rule
}
