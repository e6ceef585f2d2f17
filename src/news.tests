import calls { Edit }
import server/scenarios { TestClient, checkpoint, kill, move_clock, set_peer, start, wait }
import ../share/load { Load }
import ./desk
import ./helpers/accounts { set_disabled_by_name, signed_in }
import ./helpers/calendar { begin_at, january, on, wait_until }
import ./helpers/customers { carrying, change_request, customer, offer_to, open_job }
import ./helpers/mails {
  ask_again, day_prefix, deadline_prefix, is_canceled, is_held, is_promised, is_ready, is_riding,
  loaner_prefix, mail_once_relay_is_back, mail_to, more_work, news_in, news_since, no_longer_held,
  not_held, not_ready, ran_out, withdrawn,
}
import ./helpers/mechanics {
  add_loaner, mark_collected, mark_finished, plan_of, promise, repair, set_estimate,
}
import ./helpers/workshops { Monday, monday_morning }
import ./job { Estimate }
import ./lending
import ./loaner { Bike }
import ./loaners
import ./main { play }
import ./repairs { Repair }
import ./requests

// A scene starts on Monday 1 March, unless it calls `monday_morning` or `begin_at`.
const trike_is_held = is_held("Trike", "Tuesday 2 March")
const bus_is_held = is_held("Bus", "Tuesday 12 January")
const for_thursday = is_promised("Thursday 14 January")

test "a customer is mailed when their loaner or their bike is waiting" with scenarios {
  play(() => {
    (mads, (_, id)) = (signed_in("admin"), customer("ann", carrying(seats: 2)))
    _ = customer("bo", carrying(seats: 2))
    var trike = ""
    expect mail_to("ann", () => { trike = add_loaner(mads, "Trike", seats: 2) })
      == "{trike_is_held} {not_ready}"
    expect mail_to("ann", () => mads.send(Server.lending.lend(trike, id))) is none
    expect mail_to("ann", () => mark_finished(mads, id)) == is_ready
    expect mail_to("ann", () => mads.send(Server.repairs.reopen(id))) == "{more_work} {is_riding}"
    expect mail_to("bo", () => mark_finished(mads, id)) is none
    expect mail_to("bo", () => mark_collected(mads, id)) == "{trike_is_held} {not_ready}"
    expect mail_to("bo", () => mads.send(Server.loaners.take_out_of_service(trike)))
      == "{no_longer_held} {not_ready}"
  })
}

test "a customer isn't mailed about what they did themselves" with scenarios {
  play(() => {
    ((ann, anns), (_, bos)) =
      (customer("ann", carrying(seats: 2)), customer("bo", carrying(seats: 2)))
    expect mail_to("ann", () => ann.send(Server.requests.cancel(anns))) is none
    expect mail_to("bo", () => signed_in("admin").send(Server.requests.cancel(bos))) == is_canceled
  })
}

test "when a hold runs out, its customer is mailed, and so is the next" with scenarios {
  play(() => {
    begin_at(january("11T10:00"))
    _ = add_loaner(signed_in("admin"), "Trike", seats: 2)
    ((ann, _), _) = (customer("ann", carrying(seats: 2)), customer("bo", carrying(seats: 2)))
    wait_until(january("12T17:59"))
    since = checkpoint()

    // It may be her own change that ends it.
    if each(false, true) {
      move_clock(1m)
      change_request(ann, carrying(seats: 1))
    }

    wait(2m)
    expect news_since(since, "ann") == "{ran_out} {ask_again} {not_ready}"
    expect news_since(since, "bo") == "{is_held("Trike", "Wednesday 13 January")} {not_ready}"
  })
}

test "news that's out of date by the time the mail works again isn't sent" with scenarios {
  play(() => {
    (mads, (_, id)) = (signed_in("admin"), customer("ann", carrying(seats: 2)))
    set_peer("smtp", :down)
    _ = add_loaner(mads, "Trike", seats: 2)
    wait(1m)
    mark_finished(mads, id)
    expect mail_once_relay_is_back("ann") == is_ready
  })
}

test "a customer whose repair is reopened is told whether a loaner is held" with scenarios {
  play(() => {
    (mads, (_, id)) = (signed_in("admin"), customer("ann", carrying(seats: 2)))
    _ = add_loaner(mads, "Trike", seats: 2)
    (is_anyone_next, loaner_news) = each((false, trike_is_held), (true, not_held))
    if is_anyone_next { _ = customer("bo", carrying(seats: 2)) }
    mark_finished(mads, id)
    wait(1m)
    expect mail_to("ann", () => mads.send(Server.repairs.reopen(id))) == "{more_work} {loaner_news}"
  })
}

test "news of a loaner doesn't hide that a bike isn't ready after all" with scenarios {
  play(() => {
    (mads, (_, id)) = (signed_in("admin"), customer("ann", carrying(seats: 2)))
    expect mail_to("ann", () => mark_finished(mads, id)) == is_ready
    set_peer("smtp", :down)
    mads.send(Server.repairs.reopen(id))
    wait(1m)
    _ = add_loaner(mads, "Trike", seats: 2)
    expect mail_once_relay_is_back("ann") == "{trike_is_held} {not_ready}"
  })
}

// If both were on their way at once, the old news could arrive last.
test "a mail doesn't set off while an earlier one to that customer is on its way" with scenarios {
  play(() => {
    (mads, _) = (signed_in("admin"), customer("ann", carrying(seats: 2)))
    set_peer("smtp", :slow(20s))
    since = checkpoint()
    trike = add_loaner(mads, "Trike", seats: 2)
    wait(2s)
    mads.send(Server.loaners.take_out_of_service(trike))
    wait(10s)
    expect since.outgoing_calls("MAIL ann@example.com").size == 1
    expect mail_to("ann", () => wait(1m)) == "{no_longer_held} {not_ready}"
  })
}

test "a held loaner's new name is mailed, and its new model isn't" with scenarios {
  play(() => {
    mads = monday_morning().mads
    id = add_loaner(mads, "Bus", seats: 2)
    wait_until(january("12T09:00"))
    bus = Bike { name: "Bus", model: "", capacity: Load { seats: 2 } }
    nihola = Bike { ..bus, model: "Nihola" }
    expect mail_to("cy", () => {
      _ = mads.send(Server.loaners.change(id, Edit.of(bus, nihola)))
    }) is none

    renaming = Edit.of(nihola, Bike { ..nihola, name: "Buggy" })
    expect mail_to("cy", () => { _ = mads.send(Server.loaners.change(id, renaming)) })
      == "{is_held("Buggy", "Tuesday 12 January")} {not_ready}"
  })
}

test "a bike that's collected before its mail has gone out causes none" with scenarios {
  play(() => {
    Monday { mads, ann, .. } = monday_morning()
    wait(1m)
    set_peer("smtp", :down)
    mark_finished(mads, ann.id)
    mark_collected(mads, ann.id)
    wait(1m)
    since = checkpoint()
    expect mail_once_relay_is_back("cy") == "{is_held("Trike", "Tuesday 12 January")} {not_ready}"
    expect news_since(since, "ann") is none
  })
}

test "someone who gave their loaner back stays out of line when their repair is reopened"
    with scenarios {
  play(() => {
    Monday { mads, ann, cy, .. } = monday_morning()
    wait(1m)
    expect mail_to("ann", () => mark_finished(mads, ann.id)) == is_ready
    trike = repair(mads, ann.id).loan.on_loan() else panic("she's riding it")
    expect mail_to("ann", () => mads.send(Server.lending.take_back(trike.id, ann.id, :not_needed)))
      is none
    expect offer_to(cy.client) == "Trike"
    expect mail_to("ann", () => mads.send(Server.repairs.reopen(ann.id)))
      == "{more_work} {not_held}"
    expect repair(mads, ann.id).loan is :not_needed
    expect plan_of(mads) == " | di: bo: ann: cy:"
    expect mads.send(Server.desk.overview()).ranked.all(it => it.people == 1)
  })
}

// ## Promises

test "a customer is mailed when a day is given, changed or withdrawn" with scenarios {
  play(() => {
    Monday { mads, nina, ann, cy, .. } = monday_morning()
    wait(1m)
    expect mail_to("cy", () => promise(mads, cy.id, none)) is none
    expect mail_to("cy", () => promise(mads, cy.id, on("01-11")))
      == "{is_promised("Monday 11 January")} {not_held} {not_ready}"
    expect mail_to("cy", () => promise(mads, cy.id, on("01-14")))
      == "{for_thursday} {not_held} {not_ready}"
    expect mail_to("cy", () => promise(mads, cy.id, on("01-14"))) is none
    expect mail_to("cy", () => promise(nina, cy.id, none)) == "{withdrawn} {not_held} {not_ready}"

    // That's only told once.
    expect mail_to("cy", () => { _ = add_loaner(mads, "Bus", seats: 2) })
      == "{bus_is_held} {not_ready}"
    expect mail_to("ann", () => promise(mads, ann.id, on("01-14")))
      == "{for_thursday} {is_riding} {not_ready}"
  })
}

test "each mail about an unfinished repair gives its promised day" with scenarios {
  play(() => {
    Monday { mads, cy, .. } = monday_morning()
    _ = mail_to("cy", () => promise(mads, cy.id, on("01-14")))
    expect mail_to("cy", () => { _ = add_loaner(mads, "Bus", seats: 2) })
      == "{bus_is_held} {not_ready} {for_thursday}"
    expect mail_to("cy", () => mark_finished(mads, cy.id)) == is_ready
    expect mail_to("cy", () => mads.send(Server.repairs.reopen(cy.id)))
      == "{more_work} {bus_is_held} {for_thursday}"
    expect mail_to("cy", () => wait_until(january("12T18:00")))
      == "{ran_out} {ask_again} {not_ready} {for_thursday}"
    expect mail_to("cy", () => promise(mads, cy.id, none))
      == "{withdrawn} {ran_out} {ask_again} {not_ready}"

    // Once the news is out, what they do themselves causes no mail.
    expect mail_to("cy", () => cy.client.send(Server.requests.set_wants_loaner(cy.id, true)))
      is none
  })
}

test "while the relay is down, a promise and an offer end up in one mail" with scenarios {
  play(() => {
    Monday { mads, cy, .. } = monday_morning()
    set_peer("smtp", :down)
    is_promised_first = each(false, true)
    if is_promised_first { promise(mads, cy.id, on("01-14")) }
    _ = add_loaner(mads, "Bus", seats: 2)
    promise(mads, cy.id, on("01-14"))
    expect mail_once_relay_is_back("cy")
      == if is_promised_first {
        "{bus_is_held} {not_ready} {for_thursday}"
      } else {
        "{for_thursday} {bus_is_held} {not_ready}"
      }
  })
}

type Sequel = turns_it_down | is_lent_it | is_disabled_and_enabled | is_finished_and_reopened

test "no later change loses the news of a promise" with scenarios {
  play(() => {
    Monday { mads, cy, .. } = monday_morning()
    _ = mail_to("cy", () => promise(mads, cy.id, on("01-13")))
    set_peer("smtp", :down)
    (day, news) = each<(Date?, Str)>((some(on("01-14")), for_thursday), (none, withdrawn))
    promise(mads, cy.id, day)
    bus = add_loaner(mads, "Bus", seats: 2)
    wait(1m)
    expected = match Sequel.all[each(0..4)] {
      :turns_it_down => {
        cy.client.send(Server.requests.set_wants_loaner(cy.id, false))
        "{news} {no_longer_held} {not_ready}"
      }
      :is_lent_it => {
        mads.send(Server.lending.lend(bus, cy.id))
        "{news} {is_riding} {not_ready}"
      }
      :is_disabled_and_enabled => {
        set_disabled_by_name(mads, "cy", true)
        wait(1h)
        set_disabled_by_name(mads, "cy", false)
        "{no_longer_held} {not_ready} {news}"
      }
      :is_finished_and_reopened => {
        mark_finished(mads, cy.id)
        mads.send(Server.repairs.reopen(cy.id))
        "{more_work} {bus_is_held} {news}"
      }
    }

    if each(false, true) {
      kill()
      start([])
    }

    expect mail_once_relay_is_back("cy") == expected
  })
}

test "a day that a finished repair's mail replaced is told once it's reopened" with scenarios {
  play(() => {
    Monday { mads, cy, .. } = monday_morning()
    set_peer("smtp", :down)
    promise(mads, cy.id, on("01-14"))
    mark_finished(mads, cy.id)
    expect mail_once_relay_is_back("cy") == is_ready

    set_peer("smtp", :down)
    mads.send(Server.repairs.reopen(cy.id))
    mads.send(Server.lending.lend(add_loaner(mads, "Bus", seats: 2), cy.id))
    expect mail_once_relay_is_back("cy") == "{for_thursday} {is_riding} {not_ready}"
  })
}

test "a withdrawn day that a finished repair's mail replaced is told once it's reopened"
    with scenarios {
  play(() => {
    Monday { mads, cy, di, .. } = monday_morning()
    _ = mail_to("cy", () => promise(mads, cy.id, on("01-12")))
    set_peer("smtp", :down)
    promise(mads, cy.id, none)
    promise(mads, di.id, none)  // She never had one.
    for id in [cy.id, di.id] { mark_finished(mads, id) }
    since = checkpoint()
    expect mail_once_relay_is_back("cy") == is_ready and news_since(since, "di") == is_ready
    kill()
    start([])
    expect mail_to("cy", () => mads.send(Server.repairs.reopen(cy.id)))
      == "{more_work} {not_held} {withdrawn}"
    expect mail_to("di", () => mads.send(Server.repairs.reopen(di.id))) == "{more_work} {not_held}"
  })
}

test "a disabled customer hears of a promise once they're enabled, and not before" with scenarios {
  play(() => {
    Monday { mads, cy, .. } = monday_morning()
    set_disabled_by_name(mads, "cy", true)
    expect mail_to("cy", () => {
      promise(mads, cy.id, on("01-21"))
      wait(100h)
    }) is none

    expect mail_to("cy", () => {
      set_disabled_by_name(mads, "cy", false)
      wait(11m)
    }) == "{is_promised("Thursday 21 January")} {not_held} {not_ready}"
  })
}

test "the news of a canceled repair's promise doesn't pass to the next repair" with scenarios {
  play(() => {
    Monday { mads, cy, .. } = monday_morning()
    set_peer("smtp", :down)
    promise(mads, cy.id, on("01-14"))
    mads.send(Server.requests.cancel(cy.id))
    _ = cy.client.send(Server.requests.add(carrying(seats: 2)))
    _ = add_loaner(mads, "Bus", seats: 2)
    expect mail_once_relay_is_back("cy") == "{bus_is_held} {not_ready}"
  })
}

// ## Disabled customers

// Disables them while `act` runs, and gives the news that they get once they're enabled.
fn mail_after_absence<E>(mads: TestClient, name: Str, act: fn() fails E) -> Text? {
  wait(1m)
  expect mail_to(name, () => {
    set_disabled_by_name(mads, name, true)
    act()
  }) is none

  since = checkpoint()
  set_disabled_by_name(mads, name, false)
  wait(15m)
  news = news_since(since, name)
  expect mail_to(name, () => wait(1h)) is none
  news
}

test "a customer who's enabled again hears how their repair stands, however long it's been"
    with scenarios {
  set_time_limit(2m)
  play(() => {
    Monday { mads, cy, .. } = monday_morning()
    (absence, is_reopened) = (each(1h, 96h), each(false, true))
    expect mail_after_absence(mads, "cy", () => {
      mark_finished(mads, cy.id)
      wait(absence)
      if is_reopened { mads.send(Server.repairs.reopen(cy.id)) }
    }) == if is_reopened { "{more_work} {not_held}" } else { Text(is_ready) }
  })
}

test "a customer whose hold ended when they were disabled hears so" with scenarios {
  play(() => {
    Monday { mads, cy, .. } = monday_morning()
    _ = add_loaner(mads, "Bus", seats: 2)
    expect mail_after_absence(mads, "cy", () => wait(2m)) == "{no_longer_held} {not_ready}"
    expect mads.send(Server.desk.overview()).free_loaners == 1
    expect repair(mads, cy.id).loan is :not_needed
  })
}

test "a customer who was told to collect their bike hears that it was reopened" with scenarios {
  play(() => {
    Monday { mads, di, .. } = monday_morning()
    expect mail_to("di", () => mark_finished(mads, di.id)) == is_ready
    expect mail_after_absence(mads, "di", () => mads.send(Server.repairs.reopen(di.id)))
      == "{more_work} {not_held}"
  })
}

test "a customer who missed nothing, or has collected their bike, gets no mail" with scenarios {
  play(() => {
    Monday { mads, di, .. } = monday_morning()
    expect mail_after_absence(mads, each("ann", "cy", "di"), () => wait(1h)) is none
    expect mail_after_absence(mads, "di", () => {
      mark_finished(mads, di.id)
      wait(1h)
      mark_collected(mads, di.id)
    }) is none
  })
}

test "a later change doesn't lose the mail that was kept, or leave it out of date" with scenarios {
  play(() => {
    Monday { mads, cy, .. } = monday_morning()
    (bus, sequel) = (add_loaner(mads, "Bus", seats: 2), each("lent", "canceled", "asks again"))
    news = mail_after_absence(mads, "cy", () => {
      mads.send(Server.requests.set_wants_loaner(cy.id, true))
      match sequel {
        "lent" => mads.send(Server.lending.lend(bus, cy.id))
        "canceled" => mads.send(Server.requests.cancel(cy.id))
        else => {
          wait_until(january("12T18:01"))
          mads.send(Server.loaners.take_out_of_service(bus))
          mads.send(Server.requests.set_wants_loaner(cy.id, true))
        }
      }
    })

    expect news == match sequel {
      "lent" => "{is_riding} {not_ready}"
      "canceled" => is_canceled
      else => "{not_held} {not_ready}"
    }
  })
}

test "a kept mail outlasts a relay or a server that's down for days" with scenarios {
  set_time_limit(2m)
  play(() => {
    Monday { mads, ann, di, .. } = monday_morning()
    wait(1m)
    set_peer("smtp", :down)
    for id in [ann.id, di.id] { mark_finished(mads, id) }
    mads.send(Server.repairs.reopen(ann.id))
    set_disabled_by_name(mads, "ann", true)
    is_server_down = each(false, true)
    if is_server_down { kill() }
    wait(100h)
    if is_server_down { start([]) }
    set_disabled_by_name(mads, "ann", false)

    // This causes no mail of its own.
    trike = repair(mads, ann.id).loan.on_loan() else panic("she's riding it")
    mads.send(Server.lending.take_back(trike.id, ann.id, :not_needed))
    expect mail_once_relay_is_back("ann") == "{not_held} {not_ready}"
  })
}

// ## Whatever happens

// What decides whether a customer comes to the workshop. An offer or a promise is moot once their
// bike is ready.
data Belief { is_ready: Bool = false, held: Text? = none, until: Text? = none, day: Text? = none }

fn Belief.acted_on(self) -> Belief {
  if @is_ready { return Belief { is_ready: true } }
  if @held is none { Belief { day: @day } } else { self }
}

// They go on believing whatever a mail doesn't speak of.
fn Belief.hear(edit self, news: Str) {
  for sentence in news.split('.') {
    if sentence.is_blank() { continue }
    words = sentence.trim()
    said = "{words}."
    if said == mails.is_ready {
      @is_ready = true
    } else if said == more_work or said == not_ready {
      @is_ready = false
    } else if [no_longer_held, not_held, ran_out, is_riding].has(said) {
      @held = none
    } else if said == withdrawn {
      @day = none
    } else if words.strip_prefix(day_prefix) is some(day) {
      @day = day
    } else if words.strip_prefix(deadline_prefix) is some(until) {
      @until = until
    } else if said != ask_again {
      @held = words.strip_prefix(loaner_prefix) else panic("odd news")
    }
  }
}

fn truth_for(client: TestClient) -> Belief {
  job = open_job(client)
  until = job.held_until.map(deadline.in_words)
  day = job.promised.map(promised_day.in_words)
  Belief { is_ready: job.status is :finished, held: offer_to(client), until, day }
}

type Weeks = Int where 4 <= it <= 5  // from the scene's start, so it's never in the past

type Happening =
  | finish_or_reopen
  | park_or_unpark(is_trike: Bool)
  | lend_or_take_back
  | ann_changes_her_mind
  | bo_changes_his_mind
  | relay_fails_or_recovers
  | half_a_day_passes
  | promise_or_withdraw(in_weeks: Weeks?)
  | ann_is_disabled_or_enabled

test "once the mail is through, a customer knows their day, and if a bike is waiting" (
  happenings: [Happening; 40],
) with scenarios {
  set_time_limit(5m)
  follow_anns_belief(happenings)
}

// It takes several of these in a row to lose a day, which the test above seldom draws.
const about_a_day: List<Happening> = [
  :finish_or_reopen,
  :relay_fails_or_recovers,
  :promise_or_withdraw(4),
  :promise_or_withdraw(none),
]

type Pick = Int where 0 <= it <= 3

test "a customer knows their day, whichever mail the relay has held up" (picks: [Pick; 80])
    with scenarios {
  set_time_limit(5m)
  follow_anns_belief(picks.map(it => about_a_day[it]))
}

// Ann knows how things stand when she uses her page or is at the desk. Otherwise she has her mail,
// and that's all that she has for the promised day. While she's disabled, Mads speaks for her, and
// she learns nothing.
fn follow_anns_belief(happenings: [Happening]) {
  play(() => {
    mads = signed_in("admin")
    (trike, bus) = (add_loaner(mads, "Trike", seats: 2), add_loaner(mads, "Bus", seats: 4))
    ((_, id), (bo, bos)) = (customer("ann", carrying(seats: 2)), customer("bo", carrying(seats: 2)))
    set_estimate(mads, id, Estimate { minutes: 30 })
    var ann = signed_in("ann"), is_disabled = false
    var belief = truth_for(ann), is_relay_down = false, half_days_down = 0
    for happening in happenings {
      since = checkpoint()
      match happening {
        :finish_or_reopen => finish_or_reopen(mads, id)
        :park_or_unpark(is_trike) => park_or_unpark(mads, if is_trike { trike } else { bus })
        :lend_or_take_back => if lend_or_take_back(mads, id) and not is_disabled {
          belief = Belief { ..truth_for(ann), day: belief.day }
        }
        :ann_changes_her_mind if is_disabled => _ = change_mind(mads, repair(mads, id))
        :ann_changes_her_mind => if change_mind(ann, repair(mads, id)) {
          belief = Belief { ..truth_for(ann), day: belief.day }
        }
        :bo_changes_his_mind => _ = change_mind(bo, repair(mads, bos))
        :ann_is_disabled_or_enabled => {
          is_disabled = not is_disabled
          set_disabled_by_name(mads, "ann", is_disabled)
          if not is_disabled {
            ann = signed_in("ann")
            wait(14m)
          }
        }
        :promise_or_withdraw(weeks) => if repair(mads, id).status is not :finished {
          promise(
            mads,
            id,
            weeks.map(it => on("03-01").plus_days(7 * it) else panic("it's in 2027")),
          )
        }
        // The queue gives a mail up after three days, so an outage stays shorter than that.
        :half_a_day_passes => if half_days_down < 4 {
          if is_relay_down { half_days_down += 1 }
          wait(12h)
        }
        :relay_fails_or_recovers => {
          is_relay_down = not is_relay_down
          half_days_down = 0
          set_peer("smtp", if is_relay_down { :down } else { :ok }, optional: true)
          if not is_relay_down { wait(20m) }
        }
      }

      wait(5s)
      for mail in since.outgoing_calls("MAIL ann@example.com") {
        expect not is_disabled
        belief.hear(news_in(mail.body))
      }

      if not is_relay_down and not is_disabled {
        expect belief.acted_on() == truth_for(ann).acted_on()
      }
    }
  })
}

fn finish_or_reopen(mads: TestClient, id: Str) {
  if repair(mads, id).status is :finished {
    mads.send(Server.repairs.reopen(id))
  } else {
    mark_finished(mads, id)
  }
}

fn park_or_unpark(mads: TestClient, id: Str) {
  match mads.send(Server.loaners.list()).first_where(it => it.id == id)?.whereabouts {
    some(:out_of_service) => mads.send(Server.loaners.put_in_service(id))
    some(:lent(_)) => {}
    else => mads.send(Server.loaners.take_out_of_service(id))
  }
}

// Returns false if there's no loaner to hand over either way.
fn lend_or_take_back(mads: TestClient, id: Str) -> Bool {
  match repair(mads, id).loan {
    :offered(loaner) => mads.send(Server.lending.lend(loaner.id, id))
    :lent(loaner) => mads.send(Server.lending.take_back(loaner.id, id, :broken))
    :waiting | :not_needed => return false
  }

  true
}

// Returns false if it's too late to.
fn change_mind(client: TestClient, job: Repair) -> Bool {
  if job.status is :finished { return false }
  client.send(Server.requests.set_wants_loaner(job.id, not job.request.wants_loaner))
  true
}
