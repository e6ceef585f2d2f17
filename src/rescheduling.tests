import tasks
import test_tabs { css }
import server/scenarios { checkpoint, kill, start, wait }
import ./helpers/calendar { friday, january, monday, on, thursday, tuesday, wait_until, wednesday }
import ./helpers/mails { is_promised, is_riding, news_since, not_held, not_ready }
import ./helpers/mechanics {
  bad_day, choose_days, mark_finished, move_preview, plan_of, promise, repair, reschedule,
  set_estimate, shown_batch, shown_promise, start_on,
}
import ./helpers/workshops { Monday, monday_morning, promised_week }
import ./job { Estimate }
import ./main { play }
import ./promises

// Gives Ann's, Bo's, Cy's and Di's.
fn days_of(week: Monday) -> List<Date?> {
  [week.ann.id, week.bo.id, week.cy.id, week.di.id].map(id => repair(week.mads, id).promised)
}

const as_promised: List<Date?> = [tuesday, thursday, tuesday, none]

test "a day's repairs all get the new day, and each of their customers one mail" with scenarios {
  play(() => {
    week = promised_week()
    expect plan_of(week.mads) == " | ann:cy cy: di: bo:"
    since = checkpoint()
    reschedule(week.mads, tuesday, thursday)
    wait(1m)
    if each(false, true) {
      kill()
      start([])
      wait(1m)
    }

    expect days_of(week) == [some(thursday), some(thursday), some(thursday), none]
    expect plan_of(week.mads) == " | bo:cy di: ann: cy:"
    news = is_promised("Thursday 14 January")
    expect news_since(since, "ann") == "{news} {is_riding} {not_ready}"
    expect news_since(since, "cy") == "{news} {not_held} {not_ready}"
    expect news_since(since, "bo") is none and news_since(since, "di") is none
  })
}

test "a day can be moved earlier" with scenarios {
  play(() => {
    week = promised_week()
    reschedule(week.mads, thursday, monday)
    expect days_of(week) == [some(tuesday), some(monday), some(tuesday), none]
    expect plan_of(week.mads) == " | bo:cy ann: cy: di:"
  })
}

test "a repair moves if it's started or waits for parts, and not if it's finished" with scenarios {
  play(() => {
    week = promised_week()
    Monday { mads, ann, cy, di, .. } = week
    start_on(mads, ann.id)
    set_estimate(mads, cy.id, Estimate { minutes: 240, awaits_parts: true })
    promise(mads, di.id, tuesday)
    mark_finished(mads, di.id)
    wait(1m)
    since = checkpoint()
    reschedule(mads, tuesday, wednesday)
    wait(1m)
    expect days_of(week) == [wednesday, thursday, wednesday, tuesday].map(it => some(it))
    expect repair(mads, ann.id).stand?.mechanic_name == "mads"
    expect repair(mads, cy.id).status is :awaiting_parts
    expect news_since(since, "di") is none
    expect mads.send(Server.rescheduling.list()).map(it => it.day)
      == [wednesday, thursday, wednesday]
    expect reschedule(mads, tuesday, friday) fails e
      and e.message == "No unfinished repair is promised for that day."
  })
}

test "the new day is another that one repair could be promised for" with scenarios {
  play(() => {
    week = promised_week()
    since = checkpoint()
    expect reschedule(week.mads, tuesday, tuesday) fails e
      and e.message == "That's the day that they have now."
    for day in ["01-08", "01-16", "04-12"] {
      expect reschedule(week.mads, tuesday, on(day)) fails e and e.message == bad_day
    }

    wait(1m)
    expect days_of(week) == as_promised and since.outgoing_calls("MAIL").is_empty()
    reschedule(week.mads, tuesday, on("04-09"))
    expect days_of(week) == [some(on("04-09")), some(thursday), some(on("04-09")), none]
  })
}

test "a customer can't move a day, or see whose repairs are promised for one" with scenarios {
  play(() => {
    week = promised_week()

    // Bo's is the only repair on his day.
    seen = shown_batch(week.mads, thursday)
    expect week.bo.client.send(Server.rescheduling.move_day(seen, friday)) fails e
      and e.kind is :forbidden
    expect week.bo.client.send(Server.rescheduling.list()) fails e and e.kind is :forbidden
    expect days_of(week) == as_promised
  })
}

test "nothing moves if a repair has joined or left the day since it was shown" with scenarios {
  play(() => {
    week = promised_week()
    Monday { mads, nina, cy, di, .. } = week
    seen = shown_batch(mads, tuesday)
    match each("joins", "leaves", "is swapped", "is finished") {
      "joins" => promise(nina, di.id, tuesday)
      "leaves" => promise(nina, cy.id, friday)
      "is swapped" => {
        promise(nina, di.id, tuesday)
        promise(nina, cy.id, none)
      }
      else => mark_finished(nina, cy.id)
    }

    before = days_of(week)
    expect mads.send(Server.rescheduling.move_day(seen, wednesday)) fails e
      and e.code == "changed_elsewhere"
    expect days_of(week) == before
  })
}

test "of two moves and a promise that are made at once, just one is saved" with scenarios {
  play(() => {
    week = promised_week()
    Monday { mads, nina, cy, .. } = week
    (batch, single) = (shown_batch(mads, tuesday), shown_promise(mads, cy.id))
    calls = [
      mads.new_call(Server.rescheduling.move_day(batch, wednesday)),
      nina.new_call(Server.rescheduling.move_day(batch, friday)),
      nina.new_call(Server.promises.set(single, monday)),
    ]

    replies = simulate(only: [], () => tasks.map_index(3, i => calls[i].send()))
    expect replies.count(it => it.contains("changed_elsewhere")) == 2
    winner = replies.find_where(it => it.status() == 200) else panic("none was saved")
    (anns, cys) = [(wednesday, wednesday), (friday, friday), (tuesday, monday)][winner]
    expect days_of(week) == [some(anns), some(thursday), some(cys), none]
  })
}

test "whatever fails, the whole day moves and is mailed, or none of it is" with scenarios {
  set_time_limit(5m)
  play(() => {
    week = promised_week()
    call = week.mads.new_call(Server.rescheduling.move_day(shown_batch(week.mads, tuesday), friday))
    since = checkpoint()
    reply = simulate(() => call.send())
    wait(1h)
    has_moved = days_of(week) == [some(friday), some(thursday), some(friday), none]
    expect has_moved or (days_of(week) == as_promised and reply.end is not :status(200))
    for name in ["ann", "cy"] {
      mails = since.outgoing_calls("MAIL {name}@example.com")
      expect mails.is_empty() != has_moved and mails.all(it => it.contains("Friday 15 January"))
    }
  })
}

// ## Through the page

test "a mechanic chooses the two days, seeing what moves and what's there already"
    with scenarios, test_tabs {
  play(() => {
    week = promised_week()
    tab = week.mads.open_tab("/")
    tab.click("Move a day")
    expect tab.texts(css("option")) == ["Tuesday 12 January", "Thursday 14 January"]
    choose_days(tab, thursday, monday)
    expect move_preview(tab) == [
      "bo's Bullitt",
      "1 repair, 1 h 30 min in all",
      "No other work is already promised by Monday 11 January.",
    ]
    choose_days(tab, thursday, wednesday)
    expect move_preview(tab).last()
      == "6 h of other work is already promised by Wednesday 13 January."

    choose_days(tab, tuesday, tuesday)
    tab.click("Move them")
    expect tab.is_visible("That's the day that they have now.")
    choose_days(tab, tuesday, on("01-16"))
    tab.click("Move them")
    expect tab.is_visible(bad_day) and days_of(week) == as_promised

    choose_days(tab, tuesday, thursday)
    expect move_preview(tab) == [
      "ann's Bullitt",
      "cy's Bullitt",
      "2 repairs, 6 h in all",
      "1 h 30 min of other work is already promised by Thursday 14 January.",
    ]
    tab.click("Move them")
    expect tab.is_visible("Moved 2 repairs to Thursday 14 January.")
      and tab.count(css("dialog")) == 0
    expect tab.count(css(".to-call")) == 0
    expect tab.texts(css(".first a, .later a"))
      == ["bo", "di", "ann", "cy"].map(it => "{it}'s Bullitt")
  })
}

test "promising and moving each have their own words for a day with no other work"
    with scenarios, test_tabs {
  play(() => {
    Monday { mads, di, .. } = monday_morning()
    tab = mads.open_tab("/repairs/{di.id}")
    tab.click("Promise a day")
    tab.type("Ready on", "{tuesday}")
    expect tab.texts(css(".work-by"))
      == ["0 min of other work is already promised by Tuesday 12 January."]
    tab.click("Promise it")
    tab.click("Desk")
    tab.click("Move a day")
    tab.type("New day", "{friday}")
    expect tab.texts(css(".work-by")) == ["No other work is already promised by Friday 15 January."]
  })
}

test "the old days are those of the unfinished repairs, earliest first" with scenarios, test_tabs {
  play(() => {
    Monday { mads, ann, bo, cy, di, .. } = monday_morning()
    tab = mads.open_tab("/")
    tab.click("Move a day")
    expect tab.is_visible("No unfinished repair has a promised day.")
    tab.click("Cancel")
    for (id, day) in [(ann.id, "02-01"), (bo.id, "01-29"), (cy.id, "01-11"), (di.id, "01-12")] {
      promise(mads, id, on(day))
    }

    mark_finished(mads, di.id)
    tab.click("Move a day")
    expect tab.texts(css("option"))
      == ["Monday 11 January", "Friday 29 January", "Monday 1 February"]
    tab.type("New day", "{friday}")
    expect move_preview(tab) == [
      "cy's Bullitt",
      "1 repair, 4 h in all",
      "No other work is already promised by Friday 15 January.",
    ]
  })
}

test "once a past day is moved, its repairs are no longer late" with scenarios, test_tabs {
  play(() => {
    Monday { mads, cy, .. } = promised_week()
    wait_until(january("13T09:00"))
    (tab, phone) = (mads.open_tab("/"), cy.client.open_tab("/"))
    expect tab.texts(css(".stats dd"))[4] == "2 repairs"
    tab.click("Move a day")
    choose_days(tab, tuesday, wednesday)
    tab.click("Move them")
    wait(5s)
    expect tab.texts(css(".stats dd"))[4] == "0 repairs"
    expect tab.texts(css(".timing")) == ["Due", "Due", "Due"]
    expect phone.texts(css(".promise")) == ["We've promised your bike for Wednesday 13 January."]
  })
}

test "a repair that joins the day while the dialog is open doesn't move unseen"
    with scenarios, test_tabs {
  play(() => {
    week = promised_week()
    tab = week.mads.open_tab("/")
    tab.click("Move a day")
    choose_days(tab, tuesday, friday)
    promise(week.nina, week.di.id, tuesday)
    wait(each(0s, 5s))
    tab.click("Move them")
    expect days_of(week) == [tuesday, thursday, tuesday, tuesday].map(it => some(it))

    // Now he has seen it.
    wait(1s)
    expect move_preview(tab).has("di's Bullitt")
    tab.click("Move them")
    expect days_of(week) == [friday, thursday, friday, friday].map(it => some(it))
  })
}

test "if someone else moves the chosen day, no other takes its place" with scenarios, test_tabs {
  play(() => {
    week = promised_week()
    tab = week.mads.open_tab("/")
    tab.click("Move a day")
    tab.type("New day", "{friday}")
    reschedule(week.nina, tuesday, wednesday)
    wait(5s)
    expect tab.value("Old day") == "{tuesday}" and tab.is_disabled("Move them")
    expect tab.is_visible("No unfinished repair is promised for that day any more.")
  })
}
