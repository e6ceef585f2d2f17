import server/scenarios {
  Checkpoint, TestClient, checkpoint, last_as_reply, move_clock, set_peer, wait,
}
import ./account { signed_in }
import ./holds { begin_at, january, wait_until }
import ./lending
import ./loaners { add_loaner }
import ./main { play }
import ./offers { offer_to }
import ./repairs { mark_collected, mark_finished, repair }
import ./requests { carrying, change_request, customer, open_job }

// A scene starts on Monday 1 March.
const until_tuesday = "It's held until Tuesday 2 March at 18:00."

// Gives the news in the mail that `act` causes to be sent to them, if there is one.
fn mail_to<E>(name: Str, act: fn() fails E) -> Text? {
  since = checkpoint()
  act()
  wait(30s)
  news_since(since, name)
}

pub fn news_since(since: Checkpoint, name: Str) -> Text? {
  sent = since.outgoing_calls("MAIL {name}@example.com")
  expect sent.size <= 1
  if sent.is_empty() { none } else { news_in(last_as_reply(sent).body) }
}

// Every mail ends with the same link, and has nothing else but its news.
fn news_in(body: Str) -> Text {
  news = body.strip_suffix("\n\nFollow your repair at https://app.example\n") else panic("no link")
  news.replace("\n", " ")
}

test "a customer is mailed when their loaner or their bike is waiting" with scenarios {
  play(() => {
    (mads, (_, id)) = (signed_in("admin"), customer("ann", carrying(seats: 2)))
    _ = customer("bo", carrying(seats: 2))
    var trike = ""
    expect mail_to("ann", () => { trike = add_loaner(mads, "Trike", seats: 2) })
      == "We're holding a loaner for you: Trike. {until_tuesday} Your own bike isn't ready yet."
    expect mail_to("ann", () => mads.send(Server.lending.lend(trike, id))) is none
    expect mail_to("ann", () => mark_finished(mads, id)) == "Your bike is ready to collect."
    expect mail_to("ann", () => mads.send(Server.repairs.reopen(id)))
      == "Sorry, your bike needs more work before you can collect it."
    expect mail_to("bo", () => mark_finished(mads, id)) is none
    expect mail_to("bo", () => mark_collected(mads, id))
      == "We're holding a loaner for you: Trike. {until_tuesday} Your own bike isn't ready yet."
    expect mail_to("bo", () => mads.send(Server.loaners.take_out_of_service(trike)))
      == "We're no longer holding a loaner for you. Your own bike isn't ready yet."
  })
}

test "a customer isn't mailed about what they did themselves" with scenarios {
  play(() => {
    ((ann, anns), (_, bos)) =
      (customer("ann", carrying(seats: 2)), customer("bo", carrying(seats: 2)))
    expect mail_to("ann", () => ann.send(Server.requests.cancel(anns))) is none
    expect mail_to("bo", () => signed_in("admin").send(Server.requests.cancel(bos)))
      == "Your repair has been canceled."
  })
}

test "when a hold runs out, its customer is mailed, and so is the next" with scenarios {
  play(() => {
    begin_at(january("11T10:00"))
    _ = add_loaner(signed_in("admin"), "Trike", seats: 2)
    ((ann, _), _) = (customer("ann", carrying(seats: 2)), customer("bo", carrying(seats: 2)))
    wait_until(january("12T17:59"))
    since = checkpoint()

    // It may be her own change that ends it.
    if each(false, true) {
      move_clock(1m)
      change_request(ann, carrying(seats: 1))
    }

    wait(2m)
    expect news_since(since, "ann")
      == "Your hold ran out, so we're no longer holding a loaner for you. If you still need one, ask again and you'll get your place in line back. Your own bike isn't ready yet."
    expect news_since(since, "bo")
      == "We're holding a loaner for you: Trike. It's held until Wednesday 13 January at 18:00. Your own bike isn't ready yet."
  })
}

test "news that's out of date by the time the mail works again isn't sent" with scenarios {
  play(() => {
    (mads, (_, id)) = (signed_in("admin"), customer("ann", carrying(seats: 2)))
    set_peer("smtp", :down)
    _ = add_loaner(mads, "Trike", seats: 2)
    wait(1m)
    mark_finished(mads, id)
    wait(1m)
    expect mail_to("ann", () => {
      set_peer("smtp", :ok)
      wait(20m)
    }) == "Your bike is ready to collect."
  })
}

test "a customer whose repair is reopened is told whether a loaner is held" with scenarios {
  play(() => {
    (mads, (_, id)) = (signed_in("admin"), customer("ann", carrying(seats: 2)))
    _ = add_loaner(mads, "Trike", seats: 2)
    (is_anyone_next, loaner_news) = each(
      (false, "We're holding a loaner for you: Trike. {until_tuesday}"),
      (true, "We aren't holding a loaner for you."),
    )
    if is_anyone_next { _ = customer("bo", carrying(seats: 2)) }
    mark_finished(mads, id)
    wait(1m)
    expect mail_to("ann", () => mads.send(Server.repairs.reopen(id)))
      == "Sorry, your bike needs more work before you can collect it. {loaner_news}"
  })
}

test "news of a loaner doesn't hide that a bike isn't ready after all" with scenarios {
  play(() => {
    (mads, (_, id)) = (signed_in("admin"), customer("ann", carrying(seats: 2)))
    expect mail_to("ann", () => mark_finished(mads, id)) == "Your bike is ready to collect."
    set_peer("smtp", :down)
    mads.send(Server.repairs.reopen(id))
    wait(1m)
    _ = add_loaner(mads, "Trike", seats: 2)
    expect mail_to("ann", () => {
      set_peer("smtp", :ok)
      wait(20m)
    }) == "We're holding a loaner for you: Trike. {until_tuesday} Your own bike isn't ready yet."
  })
}

// If both were on their way at once, the old news could arrive last.
test "a mail doesn't set off while an earlier one to that customer is on its way" with scenarios {
  play(() => {
    (mads, _) = (signed_in("admin"), customer("ann", carrying(seats: 2)))
    set_peer("smtp", :slow(20s))
    since = checkpoint()
    trike = add_loaner(mads, "Trike", seats: 2)
    wait(2s)
    mads.send(Server.loaners.take_out_of_service(trike))
    wait(10s)
    expect since.outgoing_calls("MAIL ann@example.com").size == 1
    expect mail_to("ann", () => wait(1m))
      == "We're no longer holding a loaner for you. Your own bike isn't ready yet."
  })
}

// ## Whatever happens

// What decides whether a customer comes to the workshop. An offer is moot once their bike is ready.
data Belief { is_ready: Bool = false, held: Text? = none, until: Text? = none }

fn Belief.acted_on(self) -> Belief {
  if @is_ready or @held is none { Belief { is_ready: @is_ready } } else { self }
}

// They go on believing whatever a mail doesn't speak of.
fn Belief.hear(edit self, news: Str) {
  for sentence in news.split('.') {
    said = sentence.trim()
    match said {
      "Your bike is ready to collect" => @is_ready = true
      "Sorry, your bike needs more work before you can collect it"
        | "Your own bike isn't ready yet" => @is_ready = false
      "We're no longer holding a loaner for you" | "We aren't holding a loaner for you"
        | "Your hold ran out, so we're no longer holding a loaner for you" => @held = none
      "" | "If you still need one, ask again and you'll get your place in line back" => {}
      _ if said.strip_prefix("It's held until ") is some(until) => @until = until
      else => @held = said.strip_prefix("We're holding a loaner for you: ") else panic("odd news")
    }
  }
}

fn truth_for(client: TestClient) -> Belief {
  job = open_job(client)
  until = job.held_until.map(deadline.in_words)
  Belief { is_ready: job.status is :finished, held: offer_to(client), until }
}

type Happening =
  | finish_or_reopen
  | park_or_unpark(is_trike: Bool)
  | lend_or_take_back
  | ann_changes_her_mind
  | bo_changes_his_mind
  | relay_fails_or_recovers
  | half_a_day_passes

// Ann knows how things stand when she uses her page or is at the desk. Otherwise she has her mail.
test "once the mail is through, a customer knows if their bike or a loaner is waiting" (
  happenings: [Happening; 40],
) with scenarios {
  set_time_limit(5m)
  play(() => {
    mads = signed_in("admin")
    (trike, bus) = (add_loaner(mads, "Trike", seats: 2), add_loaner(mads, "Bus", seats: 4))
    ((ann, id), (bo, _)) = (customer("ann", carrying(seats: 2)), customer("bo", carrying(seats: 2)))
    var belief = truth_for(ann), is_relay_down = false, half_days_down = 0
    for happening in happenings {
      since = checkpoint()
      match happening {
        :finish_or_reopen => finish_or_reopen(mads, id)
        :park_or_unpark(is_trike) => park_or_unpark(mads, if is_trike { trike } else { bus })
        :lend_or_take_back => if lend_or_take_back(mads, id) { belief = truth_for(ann) }
        :ann_changes_her_mind => if change_mind(ann) { belief = truth_for(ann) }
        :bo_changes_his_mind => _ = change_mind(bo)
        // The queue gives a mail up after three days, so an outage stays shorter than that.
        :half_a_day_passes => if half_days_down < 4 {
          if is_relay_down { half_days_down += 1 }
          wait(12h)
        }
        :relay_fails_or_recovers => {
          is_relay_down = not is_relay_down
          half_days_down = 0
          set_peer("smtp", if is_relay_down { :down } else { :ok }, optional: true)
          if not is_relay_down { wait(20m) }
        }
      }

      wait(5s)
      for mail in since.outgoing_calls("MAIL ann@example.com") { belief.hear(news_in(mail.body)) }
      if not is_relay_down { expect belief.acted_on() == truth_for(ann).acted_on() }
    }
  })
}

fn finish_or_reopen(mads: TestClient, id: Str) {
  if repair(mads, id).status is :finished {
    mads.send(Server.repairs.reopen(id))
  } else {
    mark_finished(mads, id)
  }
}

fn park_or_unpark(mads: TestClient, id: Str) {
  match mads.send(Server.loaners.list()).first_where(it => it.id == id)?.whereabouts {
    some(:out_of_service) => mads.send(Server.loaners.put_in_service(id))
    some(:lent(_)) => {}
    else => mads.send(Server.loaners.take_out_of_service(id))
  }
}

// Returns false if there's no loaner to hand over either way.
fn lend_or_take_back(mads: TestClient, id: Str) -> Bool {
  match repair(mads, id).loan {
    :offered(loaner) => mads.send(Server.lending.lend(loaner.id, id))
    :lent(loaner) => mads.send(Server.lending.take_back(loaner.id, id, :broken))
    :waiting | :not_needed => return false
  }

  true
}

// Returns false if it's too late to.
fn change_mind(client: TestClient) -> Bool {
  job = open_job(client)
  if job.status is :finished { return false }
  client.send(Server.requests.set_wants_loaner(job.id, not job.request.wants_loaner))
  true
}
