import ../share/load { Kilos, Load }
import ./helpers/customers { carrying }
import ./job { Job }

// `needs` is in the order of the line. Each bike comes with the name that it's held for, or "", and
// this gives those names after the moves.
fn after_moves(needs: [(Str, Kilos)], bikes: [(Kilos, Str)]) -> List<Text> {
  var db = State()
  for place, (name, kilos) in needs {
    requested_at = Moment.from_ms(place)
    db.add_job(name, name, Job {
      customer_name: name,
      request: carrying(kilos: kilos),
      requested_at,
    })
  }

  for number, (kilos, holder) in bikes {
    var loaner = Loaner { bike: Bike { name: "Spare", model: "", capacity: Load { kilos } } }
    if holder != "" { loaner.whereabouts = :offered(holder) }
    db.loaners.insert("{number}", loaner)
  }

  make_room(edit db)
  db.loaners.all().values().map(it => it.held_for() else "")
}

test "a hold moves to the smallest free bike that fits, and the first of that size" {
  expect after_moves(
    [("hal", 50), ("ida", 120)],
    [(120, "hal"), (40, ""), (90, ""), (80, ""), (80, "")],
  ) == ["ida", "", "", "hal", ""]
}

test "if several holds could move, the smallest bike is released, and the first of that size" {
  expect after_moves(
    [("ann", 50), ("bo", 50), ("cy", 50), ("di", 110), ("ida", 120)],
    [(150, "ann"), (130, "cy"), (130, "bo"), (120, "di"), (60, "")],
  ) == ["ann", "ida", "bo", "di", "cy"]
}

test "the moves go down the line, for as long as there are free bikes" {
  expect after_moves(
    [("flo", 500), ("gus", 100), ("ann", 50), ("bo", 50), ("cy", 50), ("ida", 100), ("jo", 100)],
    [(130, "ann"), (120, "bo"), (110, "cy"), (60, ""), (50, "")],
  ) == ["ann", "ida", "gus", "bo", "cy"]
}

// Bo could take the free bike, and Ann could take his.
test "no hold moves as part of a longer chain" {
  expect after_moves(
    [("ann", 100), ("bo", 50), ("ida", 150)],
    [(150, "ann"), (100, "bo"), (50, "")],
  ) == ["ann", "bo", ""]
}
