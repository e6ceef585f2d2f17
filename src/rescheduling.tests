import json
import tasks
import test_tabs { BrowserTab, css, open_tab }
import server/scenarios { TestClient, checkpoint, kill, start, wait }
import ./helpers/accounts { sign_in_by_form }
import ./helpers/calendar { friday, january, monday, on, thursday, tuesday, wait_until, wednesday }
import ./helpers/customers { carrying }
import ./helpers/mails { is_promised, is_riding, news_since, not_held, not_ready }
import ./helpers/mechanics {
  bad_day, book_in, mark_collected, mark_finished, plan_of, promise, repair, reschedule,
  set_estimate, shown_batch, shown_promise, start_on,
}
import ./helpers/workshops { Monday, monday_morning, promised_week }
import ./job { Estimate, Request }
import ./main { play }
import ./promises
import ./requests

// Gives Ann's, Bo's, Cy's and Di's.
fn days_of(week: Monday) -> List<Date?> {
  [week.ann.id, week.bo.id, week.cy.id, week.di.id].map(id => repair(week.mads, id).promised)
}

const as_promised: List<Date?> = [tuesday, thursday, tuesday, none]

test "a day's repairs all get the new day, and each of their customers one mail" with scenarios {
  play(() => {
    week = promised_week()
    expect plan_of(week.mads) == " | ann:cy cy: di: bo:"
    since = checkpoint()
    reschedule(week.mads, tuesday, thursday)
    wait(1m)
    if each(false, true) {
      kill()
      start([])
      wait(1m)
    }

    expect days_of(week) == [some(thursday), some(thursday), some(thursday), none]
    expect plan_of(week.mads) == " | bo:cy di: ann: cy:"
    news = is_promised("Thursday 14 January")
    expect news_since(since, "ann") == "{news} {is_riding} {not_ready}"
    expect news_since(since, "cy") == "{news} {not_held} {not_ready}"
    expect news_since(since, "bo") is none and news_since(since, "di") is none
  })
}

test "a day can be moved earlier" with scenarios {
  play(() => {
    week = promised_week()
    reschedule(week.mads, thursday, monday)
    expect days_of(week) == [some(tuesday), some(monday), some(tuesday), none]
    expect plan_of(week.mads) == " | bo:cy ann: cy: di:"
  })
}

test "a repair moves if it's started or waits for parts, and not if it's finished" with scenarios {
  play(() => {
    week = promised_week()
    Monday { mads, ann, cy, di, .. } = week
    start_on(mads, ann.id)
    set_estimate(mads, cy.id, Estimate { minutes: 240, awaits_parts: true })
    promise(mads, di.id, tuesday)
    mark_finished(mads, di.id)
    wait(1m)
    since = checkpoint()
    reschedule(mads, tuesday, wednesday)
    wait(1m)
    expect days_of(week) == [wednesday, thursday, wednesday, tuesday].map(it => some(it))
    expect repair(mads, ann.id).stand?.mechanic_name == "mads"
    expect repair(mads, cy.id).status is :awaiting_parts
    expect news_since(since, "di") is none
    expect mads.send(Server.rescheduling.list()).map(it => it.day)
      == [wednesday, thursday, wednesday]
    expect reschedule(mads, tuesday, friday) fails e
      and e.message == "No unfinished repair is promised for that day."
  })
}

test "the new day is another that one repair could be promised for" with scenarios {
  play(() => {
    week = promised_week()
    since = checkpoint()
    expect reschedule(week.mads, tuesday, tuesday) fails e
      and e.message == "That's the day that they have now."
    for day in ["01-08", "01-16", "04-12"] {
      expect reschedule(week.mads, tuesday, on(day)) fails e and e.message == bad_day
    }

    wait(1m)
    expect days_of(week) == as_promised and since.outgoing_calls("MAIL").is_empty()
    reschedule(week.mads, tuesday, on("04-09"))
    expect days_of(week) == [some(on("04-09")), some(thursday), some(on("04-09")), none]
  })
}

test "a customer can't move a day, or see whose repairs are promised for one" with scenarios {
  play(() => {
    week = promised_week()

    // Bo's is the only repair on his day.
    seen = shown_batch(week.mads, thursday)
    expect week.bo.client.send(Server.rescheduling.move_day(seen, friday)) fails e
      and e.kind is :forbidden
    expect week.bo.client.send(Server.rescheduling.list()) fails e and e.kind is :forbidden
    expect days_of(week) == as_promised
  })
}

test "nothing moves if a repair has joined or left the day since it was shown" with scenarios {
  play(() => {
    week = promised_week()
    Monday { mads, nina, cy, di, .. } = week
    seen = shown_batch(mads, tuesday)
    match each("joins", "leaves", "is swapped", "is finished") {
      "joins" => promise(nina, di.id, tuesday)
      "leaves" => promise(nina, cy.id, friday)
      "is swapped" => {
        promise(nina, di.id, tuesday)
        promise(nina, cy.id, none)
      }
      else => mark_finished(nina, cy.id)
    }

    before = days_of(week)
    expect mads.send(Server.rescheduling.move_day(seen, wednesday)) fails e
      and e.code == "changed_elsewhere"
    expect days_of(week) == before
  })
}

test "of two moves and a promise that are made at once, just one is saved" with scenarios {
  play(() => {
    week = promised_week()
    Monday { mads, nina, cy, .. } = week
    (batch, single) = (shown_batch(mads, tuesday), shown_promise(mads, cy.id))
    calls = [
      mads.new_call(Server.rescheduling.move_day(batch, wednesday)),
      nina.new_call(Server.rescheduling.move_day(batch, friday)),
      nina.new_call(Server.promises.set(single, monday)),
    ]

    replies = simulate(only: [], () => tasks.map_index(3, i => calls[i].send()))
    expect replies.count(it => it.contains("changed_elsewhere")) == 2
    winner = replies.find_where(it => it.status() == 200) else panic("none was saved")
    (anns, cys) = [(wednesday, wednesday), (friday, friday), (tuesday, monday)][winner]
    expect days_of(week) == [some(anns), some(thursday), some(cys), none]
  })
}

test "whatever fails, the whole day moves and is mailed, or none of it is" with scenarios {
  set_time_limit(5m)
  play(() => {
    week = promised_week()
    call = week.mads.new_call(Server.rescheduling.move_day(shown_batch(week.mads, tuesday), friday))
    since = checkpoint()
    reply = simulate(() => call.send())
    wait(1h)
    has_moved = days_of(week) == [some(friday), some(thursday), some(friday), none]
    expect has_moved or (days_of(week) == as_promised and reply.end is not :status(200))
    for name in ["ann", "cy"] {
      mails = since.outgoing_calls("MAIL {name}@example.com")
      expect mails.is_empty() != has_moved and mails.all(it => it.contains("Friday 15 January"))
    }
  })
}

// ## Through the page

fn choose(tab: BrowserTab, day: Date, new_day: Date) {
  tab.type("Old day", "{day}")
  tab.type("New day", "{new_day}")
}

// Gives whose repairs would move, their sum, and the other work.
fn preview(tab: BrowserTab) -> List<Text> {
  tab.texts(css(".moving span")) + tab.texts(css(".moving p, .work-by"))
}

test "a mechanic chooses the two days, seeing what moves and what's there already"
    with scenarios, test_tabs {
  play(() => {
    week = promised_week()
    tab = week.mads.open_tab("/")
    tab.click("Move a day")
    expect tab.texts(css("option")) == ["Tuesday 12 January", "Thursday 14 January"]
    choose(tab, thursday, monday)
    expect preview(tab) == [
      "bo's Bullitt",
      "1 repair, 1 h 30 min in all",
      "No other work is already promised by Monday 11 January.",
    ]
    choose(tab, thursday, wednesday)
    expect preview(tab).last() == "6 h of other work is already promised by Wednesday 13 January."

    choose(tab, tuesday, tuesday)
    tab.click("Move them")
    expect tab.is_visible("That's the day that they have now.")
    choose(tab, tuesday, on("01-16"))
    tab.click("Move them")
    expect tab.is_visible(bad_day) and days_of(week) == as_promised

    choose(tab, tuesday, thursday)
    expect preview(tab) == [
      "ann's Bullitt",
      "cy's Bullitt",
      "2 repairs, 6 h in all",
      "1 h 30 min of other work is already promised by Thursday 14 January.",
    ]
    tab.click("Move them")
    expect tab.is_visible("Moved 2 repairs to Thursday 14 January.")
      and tab.count(css("dialog")) == 0
    expect tab.count(css(".to-call")) == 0
    expect tab.texts(css(".first a, .later a"))
      == ["bo", "di", "ann", "cy"].map(it => "{it}'s Bullitt")
  })
}

test "promising and moving each have their own words for a day with no other work"
    with scenarios, test_tabs {
  play(() => {
    Monday { mads, di, .. } = monday_morning()
    tab = mads.open_tab("/repairs/{di.id}")
    tab.click("Promise a day")
    tab.type("Ready on", "{tuesday}")
    expect tab.texts(css(".work-by"))
      == ["0 min of other work is already promised by Tuesday 12 January."]
    tab.click("Promise it")
    tab.click("Desk")
    tab.click("Move a day")
    tab.type("New day", "{friday}")
    expect tab.texts(css(".work-by")) == ["No other work is already promised by Friday 15 January."]
  })
}

test "the old days are those of the unfinished repairs, earliest first" with scenarios, test_tabs {
  play(() => {
    Monday { mads, ann, bo, cy, di, .. } = monday_morning()
    tab = mads.open_tab("/")
    tab.click("Move a day")
    expect tab.is_visible("No unfinished repair has a promised day.")
    tab.click("Cancel")
    for (id, day) in [(ann.id, "02-01"), (bo.id, "01-29"), (cy.id, "01-11"), (di.id, "01-12")] {
      promise(mads, id, on(day))
    }

    mark_finished(mads, di.id)
    tab.click("Move a day")
    expect tab.texts(css("option"))
      == ["Monday 11 January", "Friday 29 January", "Monday 1 February"]
    tab.type("New day", "{friday}")
    expect preview(tab) == [
      "cy's Bullitt",
      "1 repair, 4 h in all",
      "No other work is already promised by Friday 15 January.",
    ]
  })
}

test "once a past day is moved, its repairs are no longer late" with scenarios, test_tabs {
  play(() => {
    Monday { mads, cy, .. } = promised_week()
    wait_until(january("13T09:00"))
    (tab, phone) = (mads.open_tab("/"), cy.client.open_tab("/"))
    expect tab.texts(css(".stats dd"))[4] == "2 repairs"
    tab.click("Move a day")
    choose(tab, tuesday, wednesday)
    tab.click("Move them")
    wait(5s)
    expect tab.texts(css(".stats dd"))[4] == "0 repairs"
    expect tab.texts(css(".timing")) == ["Due", "Due", "Due"]
    expect phone.texts(css(".promise")) == ["We've promised your bike for Wednesday 13 January."]
  })
}

test "a repair that joins the day while the dialog is open doesn't move unseen"
    with scenarios, test_tabs {
  play(() => {
    week = promised_week()
    tab = week.mads.open_tab("/")
    tab.click("Move a day")
    choose(tab, tuesday, friday)
    promise(week.nina, week.di.id, tuesday)
    wait(each(0s, 5s))
    tab.click("Move them")
    expect days_of(week) == [tuesday, thursday, tuesday, tuesday].map(it => some(it))

    // Now he has seen it.
    wait(1s)
    expect preview(tab).has("di's Bullitt")
    tab.click("Move them")
    expect days_of(week) == [friday, thursday, friday, friday].map(it => some(it))
  })
}

test "if someone else moves the chosen day, no other takes its place" with scenarios, test_tabs {
  play(() => {
    week = promised_week()
    tab = week.mads.open_tab("/")
    tab.click("Move a day")
    tab.type("New day", "{friday}")
    reschedule(week.nina, tuesday, wednesday)
    wait(5s)
    expect tab.value("Old day") == "{tuesday}" and tab.is_disabled("Move them")
    expect tab.is_visible("No unfinished repair is promised for that day any more.")
  })
}

// ## The walk-ins

fn walk_in_for(mechanic: TestClient, day: Date, name: Str, minutes: Minutes, phone: Str) -> Text {
  id = book_in(
    mechanic,
    name,
    Request { ..carrying(), wants_loaner: false, phone },
    minutes: minutes,
  )
  promise(mechanic, id, day)
  id
}

fn move_from_desk(tab: BrowserTab, day: Date, new_day: Date) {
  tab.click("Move a day")
  choose(tab, day, new_day)
  tab.click("Move them")
}

fn to_call(tab: BrowserTab) -> List<Text> { tab.texts(css(".to-call :is(.repair-link, small)")) }

const call_ed = "They get no mail, so call 20 12 34 56"
const no_number = "They get no mail, and gave no number"
const for_friday = "Promised for Friday 15 January"

test "the walk-ins who were moved are listed with their numbers, until the list is closed"
    with scenarios, test_tabs {
  play(() => {
    mads = promised_week().mads
    _ = walk_in_for(mads, tuesday, "Ed", 30, "20 12 34 56")
    _ = walk_in_for(mads, tuesday, "Fi", 45, "")
    tab = mads.open_tab("/")
    tab.click("Move a day")
    choose(tab, tuesday, friday)
    expect preview(tab).has("4 repairs, 7 h 15 min in all")
    tab.set_network(each(:ok, :lost_reply(1)))
    tab.click("Move them")
    wait(1m)
    listed: List<Text> = [
      "Ed's Bullitt",
      for_friday,
      call_ed,
      "Fi's Bullitt",
      for_friday,
      no_number,
    ]
    expect to_call(tab) == listed

    tab.click(css(".to-call a", text: "Ed's Bullitt"))
    tab.back()
    expect to_call(tab) == listed
    tab.reload()
    expect to_call(tab) == listed

    tab.click("Close this list")
    expect tab.count(css(".to-call")) == 0
    tab.reload()
    expect tab.is_visible("Move a day") and tab.count(css(".to-call")) == 0
  })
}

test "a second move adds to the walk-ins, and each is listed once with their latest day"
    with scenarios, test_tabs {
  play(() => {
    Monday { mads, nina, .. } = promised_week()
    ed = walk_in_for(mads, tuesday, "Ed", 30, "20 12 34 56")
    fi = walk_in_for(mads, thursday, "Fi", 45, "")
    gus = walk_in_for(mads, monday, "Gus", 20, "")
    mark_finished(mads, walk_in_for(mads, tuesday, "Hal", 20, ""))
    start_on(mads, ed)
    set_estimate(mads, fi, Estimate { minutes: 45, awaits_parts: true })
    tab = mads.open_tab("/")
    move_from_desk(tab, monday, on("01-18"))
    move_from_desk(tab, tuesday, thursday)
    move_from_desk(tab, thursday, friday)
    later: List<Text> = ["Ed's Bullitt", for_friday, call_ed, "Fi's Bullitt", for_friday, no_number]
    expect to_call(tab) == ["Gus's Bullitt", "Promised for Monday 18 January", no_number] + later
    expect to_call(nina.open_tab("/")).is_empty()

    nina.send(Server.requests.cancel(gus))
    wait(5s)
    expect to_call(tab) == later
  })
}

test "the walk-ins are listed even if the dialog is closed while the move is on its way"
    with scenarios, test_tabs {
  play(() => {
    mads = promised_week().mads
    _ = walk_in_for(mads, tuesday, "Ed", 30, "20 12 34 56")
    tab = mads.open_tab("/")
    tab.set_network(:late_request(5s))
    move_from_desk(tab, tuesday, friday)
    tab.press("escape")
    leaves_desk = each(false, true)
    if leaves_desk { tab.click("Loaners") }
    tab.set_network(:ok)
    wait(1m)
    if leaves_desk { tab.click("Desk") }
    expect to_call(tab) == ["Ed's Bullitt", for_friday, call_ed]
  })
}

const only_ed: List<Text> = ["Ed's Bullitt", for_friday, call_ed]

test "a walk-in is listed with whatever day they have now, until their bike is handed back"
    with scenarios, test_tabs {
  play(() => {
    Monday { mads, nina, .. } = monday_morning()
    ed = walk_in_for(mads, tuesday, "Ed", 30, "20 12 34 56")
    tab = mads.open_tab("/")
    move_from_desk(tab, tuesday, friday)
    promise(nina, ed, thursday)
    wait(5s)
    expect to_call(tab) == ["Ed's Bullitt", "Promised for Thursday 14 January", call_ed]
    promise(nina, ed, none)
    wait(5s)
    expect to_call(tab) == ["Ed's Bullitt", call_ed]
    mark_finished(nina, ed)
    wait(5s)
    expect to_call(tab) == ["Ed's Bullitt", call_ed]
    mark_collected(nina, ed)
    wait(5s)
    expect tab.count(css(".to-call")) == 0
  })
}

test "a move whose reply is lost still lists its walk-ins, on each of that mechanic's devices"
    with scenarios, test_tabs {
  play(() => {
    Monday { mads, nina, .. } = monday_morning()
    _ = walk_in_for(mads, tuesday, "Ed", 30, "20 12 34 56")
    _ = walk_in_for(mads, friday, "Gus", 20, "")
    (tab, reloads) = (mads.open_tab("/"), each(true, false))
    tab.click("Move a day")
    choose(tab, tuesday, friday)
    tab.set_network(:lost_reply(if reloads { 1 } else { 100 }))
    tab.click("Move them")
    if reloads { tab.reload() } else { wait(45s) }
    tab.set_network(:ok)
    wait(1m)
    expect to_call(tab) == only_ed

    kill()
    start([])
    phone = open_tab("/", browser: "phone")
    sign_in_by_form(phone, "mads", "a-password")
    expect to_call(phone) == only_ed
    phone.click("Sign out")
    sign_in_by_form(phone, "mads", "a-password")
    expect to_call(phone) == only_ed and to_call(nina.open_tab("/")).is_empty()

    phone.click("Close this list")
    wait(1m)
    expect to_call(phone).is_empty() and to_call(tab).is_empty()
  })
}

test "closing the list only removes the walk-ins, and the days, that its screen showed"
    with scenarios, test_tabs {
  play(() => {
    mads = monday_morning().mads
    _ = walk_in_for(mads, tuesday, "Ed", 30, "20 12 34 56")
    _ = walk_in_for(mads, wednesday, "Fi", 45, "")
    phone = mads.open_tab("/")
    move_from_desk(phone, tuesday, friday)
    expect to_call(phone) == only_ed

    // His computer moves Fi, or moves Ed again.
    (day, new_day, left) = each<(Date, Date, List<Text>)>(
      (wednesday, friday, ["Fi's Bullitt", for_friday, no_number]),
      (friday, thursday, ["Ed's Bullitt", "Promised for Thursday 14 January", call_ed]),
    )
    reschedule(mads, day, new_day)
    expect to_call(phone) == only_ed
    phone.click("Close this list")
    wait(5s)
    expect to_call(phone) == left
  })
}

test "a list that an earlier release kept in the browser is taken over, once"
    with scenarios, test_tabs {
  play(() => {
    mads = monday_morning().mads
    ed = walk_in_for(mads, friday, "Ed", 30, "20 12 34 56")
    tab = mads.open_tab("/loaners")
    tab.store(:local, "walk-ins to call", json.fill(`{"ids": [?]}`, ed))
    tab.visit("/")
    expect to_call(tab) == only_ed and to_call(mads.open_tab("/", browser: "phone")) == only_ed
    tab.click("Close this list")
    tab.reload()
    expect to_call(tab).is_empty()
  })
}

type Screen = Int where 0 <= it <= 2  // Mads's two devices, and then Nina's
type WalkIn = Int where 0 <= it <= 2
type Weekday = Int where 0 <= it <= 4
type Mishap = nothing | reply_is_lost | replies_are_lost | server_restarts

type Errand = move_day_of(WalkIn, to: Weekday, Screen, Mishap) | close_list(Screen)

fn weekday(number: Weekday) -> Date { monday.plus_days(number) else panic("it's in 2027") }

// The dialog may be left open.
fn move_despite(mishap: Mishap, tab: BrowserTab, day: Date, new_day: Date) {
  tab.click("Move a day")
  choose(tab, day, new_day)
  if mishap is not :nothing { tab.set_network(:lost_reply(100)) }
  tab.click("Move them")
  match mishap {
    :nothing | :reply_is_lost => {}
    :replies_are_lost => wait(45s)
    :server_restarts => {
      kill()
      start([])
    }
  }

  tab.set_network(:ok)
  if mishap is :reply_is_lost { tab.reload() }
  wait(10s)
}

test "whatever is lost, each desk lists just whom its mechanic has moved since closing the list" (
  errands: [Errand; 4],
) with scenarios, test_tabs {
  set_time_limit(5m)
  play(() => {
    Monday { mads, nina, .. } = monday_morning()
    var days: List<Weekday> = [1, 1, 2], moved: List<List<Int>> = [[], []]
    ids = List.filled_by(3, who => walk_in_for(mads, weekday(days[who]), "W{who}", 30, ""))
    tabs = [mads.open_tab("/"), mads.open_tab("/", browser: "phone"), nina.open_tab("/")]
    for errand in errands {
      match errand {
        :move_day_of(who, new_day, screen, mishap) => {
          day = days[who]
          move_despite(mishap, tabs[screen], weekday(day), weekday(new_day))

          // A move to the same day is refused, and a reload may come before one has been sent.
          has_moved = repair(mads, ids[who]).promised != weekday(day)
          expect has_moved == (new_day != day) or mishap is :reply_is_lost
          for other in 0..days.size {
            if days[other] != day or not has_moved { continue }
            days[other] = new_day
            if not moved[screen / 2].has(other) { moved[screen / 2].push(other) }
          }
        }
        :close_list(screen) => if not moved[screen / 2].is_empty() {
          tabs[screen].click("Close this list")
          moved[screen / 2].clear()
        }
      }

      wait(3s)
      for screen, tab in tabs {
        if tab.count(css("dialog")) > 0 { tab.click("Cancel") }
        expect tab.texts(css(".to-call .repair-link"))
          == moved[screen / 2].map(who => "W{who}'s Bullitt")
      }
    }
  })
}
