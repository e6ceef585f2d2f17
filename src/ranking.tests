const trike = Load { seats: 2 }
const mule = Load { kilos: 100 }

fn repair(job_id: Str, minutes: u16, frees: Load? = none, tier: Tier = (0, 0)) -> Work {
  Work { job_id, tier, minutes, frees }
}

fn needs(job_id: Str, need: Load) -> Waiting { Waiting { job_id, need } }

// Writes a repair that helps someone as "ann+bo".
fn order(repairs: [Work], line: [Waiting]) -> Text {
  rank(repairs, line)
    .map(it => if it.helps is some(helped) {
      "{it.work.job_id}+{helped.job_id}"
    } else {
      "{it.work.job_id}"
    })
    .join(" ")
}

test "a loaner that someone can use is worth up to twice the work" {
  line = [needs("cy", trike)]
  expect order([repair("ann", 60), repair("bo", 119, trike)], line) == "bo+cy ann"
  expect order([repair("ann", 60), repair("bo", 121, trike)], line) == "ann bo+cy"
  expect order([repair("ann", 60), repair("bo", 61, mule)], line) == "ann bo"
}

test "a tie goes to the older request" {
  line = [needs("cy", trike)]
  expect order([repair("ann", 60), repair("bo", 120, trike)], line) == "ann bo+cy"
  expect order([repair("bo", 120, trike), repair("ann", 60)], line) == "bo+cy ann"
}

test "a customer is counted against the loaner that comes back first, and no other" {
  repairs = [repair("ann", 100, trike), repair("bo", 90, trike), repair("di", 60)]
  expect order(repairs, [needs("cy", trike)]) == "bo+cy di ann"
  expect order(repairs, [needs("cy", trike), needs("ed", trike)]) == "bo+cy ann+ed di"
}

test "a loaner goes to the first in line whom it fits" {
  line = [needs("bo", mule), needs("cy", Load { seats: 1 }), needs("di", trike)]
  expect order([repair("ann", 60, trike)], line) == "ann+cy"
}

test "a finished repair's loaner is counted first" {
  expect order([repair("ann", 5, trike), repair("bo", 0, trike)], [needs("cy", trike)])
    == "bo+cy ann"
}

test "someone whose own bike is fixed sooner isn't counted against a loaner" {
  repairs = [repair("ann", 120, trike), repair("bo", 30), repair("cy", 90)]
  expect order(repairs, [needs("bo", trike)]) == "bo cy ann"
}

test "a repair doesn't count its own owner as the second person" {
  expect order([repair("ann", 60, trike)], [needs("ann", trike)]) == "ann"
  expect order([repair("ann", 60, trike)], [needs("ann", trike), needs("bo", trike)]) == "ann+bo"
}

test "a lower tier comes first, and its loaners and owners are counted first" {
  (first, second) = each(((0, 9), (1, 0)), ((1, 0), (1, 1)))
  (ann, bo) = (repair("ann", 5, trike, tier: second), repair("bo", 600, trike, tier: first))
  expect order([ann, bo], [needs("cy", trike)]) == "bo+cy ann"
  expect order([ann, repair("cy", 600, tier: first)], [needs("cy", trike)]) == "cy ann"
}

expect order([], [needs("ann", trike)]) == ""
