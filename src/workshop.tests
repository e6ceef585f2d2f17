// Plays whatever may happen at the workshop on both the server and a plain model of NOTES.md, and
// compares who has which loaner, and until when. The model shares no code with the server.
import calls { Edit }
import server/scenarios { TestClient, kill, start, wait }
import ../share/load { Load }
import ./account { signed_in }
import ./holds { begin_at, january }
import ./job { Request }
import ./lending
import ./loaner { Bike }
import ./loaners { add_loaner }
import ./main { play }
import ./people { set_disabled_by_name }
import ./repairs { mark_finished, repair }
import ./requests { carrying, customer }

// Customers are numbered in the order that they asked, and bikes in the order that they were added.
type Who = Int where 0 <= it <= 4
type Which = Int where 0 <= it <= 2
type Hours = Int where 0 <= it <= 17  // Forty of these end before a sign-in's 30 days do.

// A hold only moves between unlike bikes, so several of these don't carry one another.
table Cargo | seats: Int | kilos: Int {
  child     | 1          | 0
  crate     | 0          | 25
  both      | 1          | 25
  twins     | 2          | 0
  pallet    | 0          | 75
  family    | 2          | 25
}

fn Cargo.load(self) -> Load { Load { seats: @seats, kilos: @kilos } }

type Event =
  | change_need(Who, Cargo)
  | change_mind(Who)
  | disable_or_enable(Who)
  | finish_or_reopen(Who)
  | lend_or_take_back(Which, is_broken: Bool)
  | park_or_unpark(Which)
  | resize(Which, Cargo)
  | wait(Hours)
  | crash(down_for: Hours)

// ## The model

data Person {
  need: Cargo,
  wants_loaner: Bool = true,
  is_finished: Bool = false,
  is_disabled: Bool = false,
  held_until: Int? = none,
  ran_out: Bool = false,
}

data Spare { capacity: Cargo, holder: Who? = none, is_out: Bool = false, is_parked: Bool = false }

// Hours count from the start of Monday 11 January, and everything happens at half past.
data Model { people: List<Person>, spares: List<Spare>, hour: Int = 3 * 24 + 10 }

fn Model.spare_of(self, who: Who) -> Size? { @spares.find_where(it => it.holder == who) }

fn Model.is_riding(self, who: Who) -> Bool { @spares.any(it => it.holder == who and it.is_out) }

fn Model.needs_one(self, who: Who) -> Bool {
  @people[who].wants_loaner and not @people[who].is_finished
}

fn Model.is_waiting(self, who: Who) -> Bool { @needs_one(who) and @spare_of(who) is none }

fn Model.fits(self, which: Which, who: Who) -> Bool {
  (capacity, need) = (@spares[which].capacity, @people[who].need)
  capacity.seats >= need.seats and capacity.kilos >= need.kilos
}

fn Model.smallest_first(self) -> List<Which> {
  all: List<Which> = [0, 1, 2]
  all.sorted_by(it => 25 * @spares[it].capacity.seats + @spares[it].capacity.kilos)
}

fn Model.smallest_free(self, who: Who) -> Which? {
  @smallest_first().first_where(it => {
    @spares[it].holder is none and not @spares[it].is_parked and @fits(it, who)
  })
}

// Events that the workshop would refuse are left out.
fn Model.allows(self, event: Event) -> Bool {
  match event {
    :change_need(who, need) =>
      not @people[who].is_finished and not @is_riding(who) and need != @people[who].need
    :change_mind(who) => not @people[who].is_finished
    :lend_or_take_back(which, _) => @spares[which].holder is not none
    :park_or_unpark(which) => not @spares[which].is_out
    :resize(which, capacity) => not @spares[which].is_out and capacity != @spares[which].capacity
    :disable_or_enable(_) | :finish_or_reopen(_) | :wait(_) | :crash(_) => true
  }
}

fn Model.apply(edit self, event: Event) {
  match event {
    :change_need(who, need) => {
      @people[who].need = need
      if @spare_of(who) is some(which) { @spares[which].holder = none }
    }
    :change_mind(who) => @people[who].wants_loaner = not @people[who].wants_loaner
    :disable_or_enable(who) => {
      @people[who].is_disabled = not @people[who].is_disabled
      if @people[who].is_disabled { @people[who].wants_loaner = false }
    }
    :finish_or_reopen(who) => @people[who].is_finished = not @people[who].is_finished
    :lend_or_take_back(which, is_broken) => {
      spare = copy @spares[which]
      if spare.is_out and spare.holder is some(who) {
        @spares[which] = Spare { capacity: spare.capacity, is_parked: is_broken }
        if not is_broken { @people[who].wants_loaner = false }
      } else {
        @spares[which].is_out = true
      }
    }
    :park_or_unpark(which) => {
      @spares[which].is_parked = not @spares[which].is_parked
      @spares[which].holder = none
    }
    :resize(which, capacity) => {
      @spares[which].capacity = capacity
      @spares[which].holder = none
    }
    :wait(hours) => for _ in 0..hours {
      @hour += 1
      @settle()
    }
    :crash(hours) => @hour += hours
  }

  @settle()
}

fn Model.next_closing_time(self) -> Int {
  var day = @hour / 24 + 1
  while day % 7 >= 5 { day += 1 }
  day * 24 + 18
}

fn Model.settle(edit self) {
  for edit person in @people {
    if person.wants_loaner { person.ran_out = false }
    if person.held_until is some(until) and until <= @hour {
      person.wants_loaner = false
      person.ran_out = true
    }
  }

  for which in 0..@spares.size {
    who = @spares[which].holder else continue
    if not @spares[which].is_out and not @needs_one(who) { @spares[which].holder = none }
  }

  for who in 0..@people.size {
    if @is_waiting(who) and @smallest_free(who) is some(which) { @spares[which].holder = who }
  }

  for who in 0..@people.size {
    for which in @smallest_first() {
      holder = @spares[which].holder else continue
      if @spares[which].is_out or not @is_waiting(who) or not @fits(which, who) { continue }
      spare = @smallest_free(holder) else continue
      @spares[spare].holder = holder
      @spares[which].holder = who
    }
  }

  for who in 0..@people.size {
    has_hold = @spare_of(who) is not none and not @is_riding(who)
    until = @people[who].held_until else @next_closing_time()
    @people[who].held_until = if has_hold { until } else { none }
  }
}

// ## The server

// `clients` has whoever speaks for each customer, which is the mechanic while they're disabled.
data Workshop { mads: TestClient, clients: List<TestClient>, jobs: List<Text>, loaners: List<Text> }

fn name_of(who: Who) -> Text { "customer{who}" }

fn request_for(need: Cargo) -> Request { carrying(seats: need.seats, kilos: need.kilos) }

// `model` is as it was before the event.
fn Workshop.apply(edit self, event: Event, model: Model) {
  match event {
    :change_need(who, need) => {
      was = repair(@mads, @jobs[who]).request
      change = Edit.of(was, Request { ..was, need: need.load() })
      _ = @clients[who].send(Server.requests.change(@jobs[who], change))
    }
    :change_mind(who) => @clients[who].send(
      Server.requests.set_wants_loaner(@jobs[who], not model.people[who].wants_loaner)
    )
    :disable_or_enable(who) => {
      is_disabled = not model.people[who].is_disabled
      set_disabled_by_name(@mads, name_of(who), is_disabled)
      @clients[who] = if is_disabled { copy @mads } else { signed_in(name_of(who)) }
    }
    :finish_or_reopen(who) => if model.people[who].is_finished {
      @mads.send(Server.repairs.reopen(@jobs[who]))
    } else {
      mark_finished(@mads, @jobs[who])
    }
    :lend_or_take_back(which, is_broken) => {
      job_id = @jobs[model.spares[which].holder else panic("it's held or out")]
      reason: lending.Reason = if is_broken { :broken } else { :not_needed }
      if model.spares[which].is_out {
        @mads.send(Server.lending.take_back(@loaners[which], job_id, reason))
      } else {
        @mads.send(Server.lending.lend(@loaners[which], job_id))
      }
    }
    :park_or_unpark(which) => if model.spares[which].is_parked {
      @mads.send(Server.loaners.put_in_service(@loaners[which]))
    } else {
      @mads.send(Server.loaners.take_out_of_service(@loaners[which]))
    }
    :resize(which, capacity) => {
      was = Bike { name: "{which}", model: "", capacity: model.spares[which].capacity.load() }
      change = Edit.of(was, Bike { ..was, capacity: capacity.load() })
      _ = @mads.send(Server.loaners.change(@loaners[which], change))
    }
    :wait(hours) => wait(1h * hours)
    :crash(hours) => {
      kill()
      wait(1h * hours)
      start([])
    }
  }
}

fn Workshop.expect_to_match(self, model: Model) {
  for who, id in @jobs {
    shown = repair(@mads, id)
    expect shown.loan.bike()?.name == model.spare_of(who).map(which => "{which}")
    expect (shown.loan is :lent(_)) == model.is_riding(who)
    expect (shown.loan is :waiting) == model.is_waiting(who)
    person = model.people[who]
    expect shown.held_until == person.held_until.map(hour => january("11T00:00") + 1h * hour)
    expect shown.hold_ran_out == person.ran_out
  }
}

test "whatever happens, each customer has the loaner that a plain model gives them" (
  capacities: [Cargo; 3],
  needs: [Cargo; 5],
  events: [Event; 40],
) with scenarios {
  set_time_limit(5m)
  play(() => {
    begin_at(january("14T10:30"))
    mads = signed_in("admin")
    var workshop = Workshop { mads, clients: [], jobs: [], loaners: [] }
    var model = Model { people: [], spares: capacities.map(capacity => Spare { capacity }) }
    for which, it in capacities {
      workshop.loaners.push(add_loaner(mads, "{which}", seats: it.seats, kilos: it.kilos))
    }

    for who, need in needs {
      (client, id) = customer(name_of(who), request_for(need))
      workshop.clients.push(client)
      workshop.jobs.push(id)
      model.people.push(Person { need })
      model.settle()
    }

    workshop.expect_to_match(model)
    for event in events {
      if not model.allows(event) { continue }
      workshop.apply(event, model)
      model.apply(event)
      workshop.expect_to_match(model)
    }
  })
}
