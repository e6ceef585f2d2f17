import tasks
import server/scenarios { checkpoint, kill, start, wait }
import ./helpers/accounts { joined, signed_in }
import ./helpers/calendar { begin_at, january, wait_until }
import ./helpers/customers { carrying, change_request, customer, offer_to, open_job }
import ./helpers/mails { is_held, news_since, not_ready }
import ./helpers/mechanics { add_loaner, mark_collected, mark_finished }
import ./job { Job }
import ./lending
import ./loaner { Bike }
import ./loaners
import ./main { play }
import ./requests

test "each customer is offered the smallest free loaner that fits" with scenarios {
  play(() => {
    mads = signed_in("admin")
    _ = add_loaner(mads, "Bus", seats: 4)
    _ = add_loaner(mads, "Trike", seats: 2)
    _ = add_loaner(mads, "Mule", kilos: 40)
    offered = ["ann", "bo", "cy"].map(name => offer_to(customer(name, carrying(seats: 1)).0))
    expect offered == [some("Trike"), some("Bus"), none]
  })
}

test "an offer stands when a smaller bike turns up, and through a restart" with scenarios {
  play(() => {
    (mads, (ann, _)) = (signed_in("admin"), customer("ann", carrying(seats: 2)))
    _ = add_loaner(mads, "Bus", seats: 4)
    _ = add_loaner(mads, "Trike", seats: 2)
    kill()
    wait(24h)
    start([])
    expect offer_to(ann) == "Bus"
  })
}

test "an offer stands when someone who asked earlier comes back into line" with scenarios {
  play(() => {
    _ = add_loaner(signed_in("admin"), "Trike", seats: 2)
    (ann, anns_job) = customer("ann", carrying(seats: 2))
    ((bo, bos_job), (cy, _)) =
      (customer("bo", carrying(seats: 2)), customer("cy", carrying(seats: 2)))
    ann.send(Server.requests.set_wants_loaner(anns_job, false))
    ann.send(Server.requests.set_wants_loaner(anns_job, true))
    expect [offer_to(ann), offer_to(bo), offer_to(cy)] == [none, some("Trike"), none]

    // She has her place back, though.
    bo.send(Server.requests.cancel(bos_job))
    expect [offer_to(ann), offer_to(cy)] == [some("Trike"), none]
  })
}

test "an offer that's no longer of use goes to the next in line" with scenarios {
  play(() => {
    mads = signed_in("admin")
    _ = add_loaner(mads, "Trike", seats: 2)
    (ann, id) = customer("ann", carrying(seats: 2))
    ((bo, _), (cy, _)) = (customer("bo", carrying(seats: 2)), customer("cy", carrying(seats: 1)))
    match each(0..4) {
      0 => ann.send(Server.requests.cancel(id))
      1 => ann.send(Server.requests.set_wants_loaner(id, false))
      2 => change_request(ann, carrying(seats: 3))
      else => mark_finished(mads, id)
    }

    expect [offer_to(ann), offer_to(bo), offer_to(cy)] == [none, some("Trike"), none]
  })
}

test "someone who turns out to carry less is offered a smaller bike" with scenarios {
  play(() => {
    mads = signed_in("admin")
    _ = add_loaner(mads, "Bus", seats: 4)
    _ = add_loaner(mads, "Trike", seats: 2)
    ((ann, _), (bo, _)) = (customer("ann", carrying(seats: 3)), customer("bo", carrying(seats: 4)))
    change_request(ann, carrying(seats: 2))
    expect offer_to(ann) == "Trike" and offer_to(bo) == "Bus"
  })
}

test "a hold moves to a bike that comes back, so that someone stranded gets theirs" with scenarios {
  play(() => {
    begin_at(january("11T10:00"))
    mads = signed_in("admin")
    (mule, ox) = (add_loaner(mads, "Mule", kilos: 100), add_loaner(mads, "Ox", kilos: 120))
    ((_, cys), (_, dis)) =
      (customer("cy", carrying(kilos: 100)), customer("di", carrying(kilos: 120)))
    mads.send(Server.lending.lend(mule, cys))
    mads.send(Server.lending.lend(ox, dis))
    ((hal, hals), (ida, _)) =
      (customer("hal", carrying(kilos: 50)), customer("ida", carrying(kilos: 120)))
    mark_finished(mads, dis)
    mark_collected(mads, dis)
    expect offer_to(hal) == "Ox" and open_job(hal).held_until == january("12T18:00")
    has_fetched_it = each(false, true)
    if has_fetched_it { mads.send(Server.lending.lend(ox, hals)) }

    wait_until(january("12T09:00"))
    since = checkpoint()
    mark_finished(mads, cys)
    mark_collected(mads, cys)
    if has_fetched_it {
      expect mads.send(Server.loaners.list()).map(it => copy it.whereabouts) == [:free, :lent(hals)]
      expect open_job(ida).loan is :waiting
      return
    }

    expect offer_to(hal) == "Mule" and open_job(hal).held_until == january("12T18:00")
    expect offer_to(ida) == "Ox" and open_job(ida).held_until == january("13T18:00")
    wait(30s)
    expect news_since(since, "hal") == "{is_held("Mule", "Tuesday 12 January")} {not_ready}"
    expect news_since(since, "ida") == "{is_held("Ox", "Wednesday 13 January")} {not_ready}"
    expect mads.send(Server.lending.lend(ox, hals)) fails e
      and e.message == "Ox is now being held for ida."
  })
}

test "a hold moves to a larger bike for someone who only fits theirs, and doesn't move back"
    with scenarios {
  play(() => {
    mads = signed_in("admin")
    _ = (add_loaner(mads, "Trike", seats: 2), add_loaner(mads, "Van", seats: 1, kilos: 60))
    (ann, anns_job) = customer("ann", carrying(seats: 1))
    expect offer_to(ann) == "Trike"
    (bo, bos_job) = customer("bo", carrying(seats: 2))
    expect offer_to(ann) == "Van" and offer_to(bo) == "Trike"
    bo.send(Server.requests.set_wants_loaner(bos_job, false))
    expect mads.send(Server.loaners.list()).map(it => copy it.whereabouts)
      == [:free, :offered(anns_job)]
  })
}

// The proofs leave ties open.
test "of two requests in one instant, or two bikes of one size, the lower id comes first" {
  var db = State()
  for (id, delay) in [("c", 0s), ("a", 1ms), ("b", 0s)] {
    job = Job {
      customer_name: "",
      request: carrying(kilos: 5),
      requested_at: Moment.epoch() + delay,
    }

    db.add_job(id, id, job)
  }

  for (id, capacity) in [("2", Load { kilos: 30 }), ("1", Load { seats: 1, kilos: 5 })] {
    db.loaners.insert(id, Loaner { bike: Bike { name: "Spare", model: "", capacity } })
  }

  update(State(), edit db)
  expect db.open_job_ids() == ["b", "c", "a"]
  expect db.loaners.all().values().map(it => it.job_id()) == [some("b"), some("c")]
}

test "three customers ask at once, and just one is offered the only loaner" with scenarios {
  play(() => {
    _ = add_loaner(signed_in("admin"), "Trike", seats: 2)
    askers = ["ann", "bo", "cy"].map(name => joined(name))
    simulate(only: [], () => {
      _ = tasks.map_index(askers.size, i => askers[i].send(Server.requests.add(carrying(seats: 2))))
    })

    expect askers.count(asker => offer_to(asker) == "Trike") == 1
  })
}
