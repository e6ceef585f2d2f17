// Decides which free loaner each waiting customer is offered.
import ../share/load { Load }

// `needs` is in the order of the line. For each need, this gives the position in `bikes` of the one
// to offer, or none.
pub fn choose_loaners(needs: [Load], bikes: [Load]) -> List<Size?> {
  claim result.size == needs.size

  // Nobody is offered a bike that can't carry their load, and no bike is offered to two people.
  claim every i in 0..needs.size {
    if result[i] is some(bike) { bike < bikes.size and bikes[bike].carries(needs[i]) }
  }

  claim every i in 0..needs.size {
    every earlier in 0..i { result[i] is none or result[i] != result[earlier] }
  }

  // If a bike fits someone, it went to someone ahead of them, or they get one that's no larger.
  claim every i in 0..needs.size {
    every bike in 0..bikes.size {
      if bikes[bike].carries(needs[i]) and not result[..i].has(bike) {
        result[i] is some(offered) and bikes[offered].bulk() <= bikes[bike].bulk()
      }
    }
  }

  var chosen = List<Size?>()
  for need in needs { chosen.push(smallest_left(need, bikes, chosen)) }
  chosen
}

fn smallest_left(need: Load, bikes: [Load], taken: [Size?]) -> Size? {
  var smallest: Size? = none
  for at, bike in bikes {
    if taken.has(at) or not bike.carries(need) { continue }
    if smallest is some(best) and bikes[best].bulk() <= bike.bulk() { continue }
    smallest = at
  }

  smallest
}
