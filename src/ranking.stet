// Ranks repairs by their tier, and then by the people that each puts back on the road per hour of
// work.
import ../share/load { Load }

// A repair in a lower tier comes first, whatever the rates are.
pub type Tier = (Int, Int)

// `frees` is what the owner's loaner carries, if they have one. A finished repair has 0 minutes
// left.
pub data Work { job_id: Text, tier: Tier, minutes: u16, frees: Load? = none }

pub data Waiting { job_id: Text, need: Load }

// `helps` is the waiting customer who would get the loaner.
pub data Ranked { work: Work, helps: Waiting? }

pub fn Ranked.people(self) -> Int {
  if @helps is none { 1 } else { 2 }
}

// This multiplies out the two rates, so that nothing is rounded.
fn Ranked.beats(self, other: Ranked) -> Bool {
  if @work.tier != other.work.tier { return @work.tier < other.work.tier }
  @people() * other.work.minutes > other.people() * @work.minutes
}

fn Ranked.puts_on_road(self, customer: Waiting) -> Bool {
  customer.job_id == @work.job_id or customer.job_id == @helps?.job_id
}

// Picks the best repair, takes those whom it puts back on the road out of the line, and goes on
// with the rest. Both lists have the oldest request first, which wins a tie.
pub fn rank(repairs: [Work], line: [Waiting]) -> List<Ranked> {
  claim is_permutation(result.map(it => it.work), repairs)

  // A customer is only counted against someone else's loaner, which can carry their load.
  claim every ranked in result { is_fitting(ranked, line) }

  // Nobody is counted against a second loaner, or against one that comes after their own bike.
  claim every i in 0..result.size {
    every earlier in 0..i {
      if result[i].helps is some(customer) {
        customer.job_id != result[earlier].helps?.job_id
          and customer.job_id != result[earlier].work.job_id
      }
    }
  }

  // The loaner counts for the first in line who could use it.
  claim every i in 0..result.size {
    result[i].helps == line.first_where(it => could_use(it, result[i].work, result[..i]))
  }

  // Nobody is overlooked who could use the loaner.
  claim every i in 0..result.size {
    result[i].people() == people_after(result[..i], result[i].work, line)
  }

  // No later repair is in a lower tier, and none in the same one would put more people on the road
  // per hour, if it took this one's place.
  claim every i in 0..result.size {
    every later in i..result.size {
      is_no_better(result[later].work, result[i], result[..i], line)
    }
  }

  // A repair only passes an older one by its tier, or by doing better.
  claim if has_no_repeats(repairs) {
    every i in 0..result.size {
      every later in i..result.size {
        wins_fairly(result[i], result[later].work, result[..i], repairs, line)
      }
    }
  }

  var left: List<Work> = copy repairs, waiting: List<Waiting> = copy line, ranking = List<Ranked>()
  while not left.is_empty() {
    invariant is_permutation(ranking.map(it => it.work) + left, repairs)
    invariant every customer: Waiting {
      waiting.has(customer)
        == (line.has(customer) and not ranking.any(it => it.puts_on_road(customer)))
    }

    invariant waiting == line.filter(it => is_still_waiting(it, ranking))
    invariant every i in 0..ranking.size {
      ranking[i].helps == line.first_where(it => could_use(it, ranking[i].work, ranking[..i]))
    }

    invariant if has_no_repeats(repairs) {
      every i in 0..left.size {
        every earlier in 0..i { place(left[earlier], repairs) < place(left[i], repairs) }
      }
    }

    invariant if has_no_repeats(repairs) {
      every i in 0..ranking.size {
        every work in left { wins_fairly(ranking[i], work, ranking[..i], repairs, line) }
      }
    }

    invariant every ranked in ranking { is_fitting(ranked, line) }

    invariant every i in 0..ranking.size {
      every work in left { is_no_better(work, ranking[i], ranking[..i], line) }
    }

    next = pair(left.remove(find_best(left, waiting)), waiting)
    prove every work: Work {
      pair(work, waiting).people() == people_after(ranking, work, line)
    }

    prove next.helps == line.first_where(it => could_use(it, next.work, ranking))
    proof one_more_leaves(line, ranking, next)
    waiting.retain(customer => not next.puts_on_road(customer))
    ranking.push(next)
  }

  ranking
}

spec fn is_fitting(ranked: Ranked, line: [Waiting]) -> Bool {
  customer = ranked.helps else return true
  line.has(customer)
    and customer.job_id != ranked.work.job_id
    and ranked.work.frees is some(bike)
    and bike.carries(customer.need)
}

pub spec fn is_no_better(work: Work, chosen: Ranked, done: [Ranked], line: [Waiting]) -> Bool {
  if chosen.work.tier != work.tier { return chosen.work.tier < work.tier }
  people_after(done, work, line) * chosen.work.minutes <= chosen.people() * work.minutes
}

// How many people `work` puts back on the road, once the repairs in `done` are finished.
pub spec fn people_after(done: [Ranked], work: Work, line: [Waiting]) -> Int {
  if any customer in line { could_use(customer, work, done) } { 2 } else { 1 }
}

pub spec fn could_use(customer: Waiting, work: Work, done: [Ranked]) -> Bool {
  work.frees is some(bike)
    and bike.carries(customer.need)
    and customer.job_id != work.job_id
    and is_still_waiting(customer, done)
}

pub spec fn is_still_waiting(customer: Waiting, done: [Ranked]) -> Bool {
  done.all(it => customer.job_id != it.work.job_id and customer.job_id != it.helps?.job_id)
}

pub spec fn wins_fairly(
  chosen: Ranked,
  work: Work,
  done: [Ranked],
  repairs: [Work],
  line: [Waiting],
) -> Bool {
  place(chosen.work, repairs) <= place(work, repairs)
    or chosen.work.tier < work.tier
    or people_after(done, work, line) * chosen.work.minutes < chosen.people() * work.minutes
}

pub spec fn place(work: Work, repairs: [Work]) -> Int { repairs.find(work) else repairs.size }

pub spec fn has_no_repeats(repairs: [Work]) -> Bool {
  every i in 0..repairs.size { place(repairs[i], repairs) == i }
}

proof fn one_more_leaves(line: [Waiting], done: [Ranked], next: Ranked) {
  claim line.filter(it => is_still_waiting(it, done)).filter(it => not next.puts_on_road(it))
    == line.filter(it => is_still_waiting(it, done + [next]))

  if not line.is_empty() { one_more_leaves(line[..line.size - 1], done, next) }
}

// A loaner counts for the first in line whom it fits. That's only a forecast, since the offer goes
// by who is in line when the bike really comes back.
fn pair(work: Work, waiting: [Waiting]) -> Ranked {
  bike = work.frees else return Ranked { work, helps: none }
  helps = waiting.first_where(it => it.job_id != work.job_id and bike.carries(it.need))
  Ranked { work, helps }
}

fn find_best(repairs: [Work], waiting: [Waiting]) -> Size {
  require not repairs.is_empty()
  claim result < repairs.size
  claim every work in repairs {
    not pair(work, waiting).beats(pair(repairs[result], waiting))
  }

  claim every at in 0..result {
    pair(repairs[result], waiting).beats(pair(repairs[at], waiting))
  }

  var best = 0
  for at, work in repairs {
    if pair(work, waiting).beats(pair(repairs[best], waiting)) { best = at }
  }

  best
}
