import json
import test_tabs { BrowserTab, css, open_tab }
import time { Date }
import server/scenarios { TestClient, kill, start, wait }
import ./helpers/accounts { sign_in_by_form }
import ./helpers/calendar { friday, monday, on, thursday, tuesday, wednesday }
import ./helpers/customers { carrying }
import ./helpers/mechanics {
  book_in, choose_days, mark_collected, mark_finished, move_preview, promise, repair, reschedule,
  set_estimate, start_on,
}
import ./helpers/workshops { Monday, monday_morning, promised_week }
import ./job { Estimate, Minutes, Request }
import ./main { play }
import ./requests

fn walk_in_for(mechanic: TestClient, day: Date, name: Str, minutes: Minutes, phone: Str) -> Text {
  id = book_in(
    mechanic,
    name,
    Request { ..carrying(), wants_loaner: false, phone },
    minutes: minutes,
  )
  promise(mechanic, id, day)
  id
}

fn move_from_desk(tab: BrowserTab, day: Date, new_day: Date) {
  tab.click("Move a day")
  choose_days(tab, day, new_day)
  tab.click("Move them")
}

fn to_call(tab: BrowserTab) -> List<Text> { tab.texts(css(".to-call :is(.repair-link, small)")) }

const call_ed = "They get no mail, so call 20 12 34 56"
const no_number = "They get no mail, and gave no number"
const for_friday = "Promised for Friday 15 January"
const only_ed: List<Text> = ["Ed's Bullitt", for_friday, call_ed]

test "the walk-ins who were moved are listed with their numbers, until the list is closed"
    with scenarios, test_tabs {
  play(() => {
    mads = promised_week().mads
    _ = walk_in_for(mads, tuesday, "Ed", 30, "20 12 34 56")
    _ = walk_in_for(mads, tuesday, "Fi", 45, "")
    tab = mads.open_tab("/")
    tab.click("Move a day")
    choose_days(tab, tuesday, friday)
    expect move_preview(tab).has("4 repairs, 7 h 15 min in all")
    tab.set_network(each(:ok, :lost_reply(1)))
    tab.click("Move them")
    wait(1m)
    listed: List<Text> = [
      "Ed's Bullitt",
      for_friday,
      call_ed,
      "Fi's Bullitt",
      for_friday,
      no_number,
    ]
    expect to_call(tab) == listed

    tab.click(css(".to-call a", text: "Ed's Bullitt"))
    tab.back()
    expect to_call(tab) == listed
    tab.reload()
    expect to_call(tab) == listed

    tab.click("Close this list")
    expect tab.count(css(".to-call")) == 0
    tab.reload()
    expect tab.is_visible("Move a day") and tab.count(css(".to-call")) == 0
  })
}

test "a second move adds to the walk-ins, and each is listed once with their latest day"
    with scenarios, test_tabs {
  play(() => {
    Monday { mads, nina, .. } = promised_week()
    ed = walk_in_for(mads, tuesday, "Ed", 30, "20 12 34 56")
    fi = walk_in_for(mads, thursday, "Fi", 45, "")
    gus = walk_in_for(mads, monday, "Gus", 20, "")
    mark_finished(mads, walk_in_for(mads, tuesday, "Hal", 20, ""))
    start_on(mads, ed)
    set_estimate(mads, fi, Estimate { minutes: 45, awaits_parts: true })
    tab = mads.open_tab("/")
    move_from_desk(tab, monday, on("01-18"))
    move_from_desk(tab, tuesday, thursday)
    move_from_desk(tab, thursday, friday)
    later: List<Text> = ["Ed's Bullitt", for_friday, call_ed, "Fi's Bullitt", for_friday, no_number]
    expect to_call(tab) == ["Gus's Bullitt", "Promised for Monday 18 January", no_number] + later
    expect to_call(nina.open_tab("/")).is_empty()

    nina.send(Server.requests.cancel(gus))
    wait(5s)
    expect to_call(tab) == later
  })
}

test "the walk-ins are listed even if the dialog is closed while the move is on its way"
    with scenarios, test_tabs {
  play(() => {
    mads = promised_week().mads
    _ = walk_in_for(mads, tuesday, "Ed", 30, "20 12 34 56")
    tab = mads.open_tab("/")
    tab.set_network(:late_request(5s))
    move_from_desk(tab, tuesday, friday)
    tab.press("escape")
    leaves_desk = each(false, true)
    if leaves_desk { tab.click("Loaners") }
    tab.set_network(:ok)
    wait(1m)
    if leaves_desk { tab.click("Desk") }
    expect to_call(tab) == only_ed
  })
}

test "a walk-in is listed with whatever day they have now, until their bike is handed back"
    with scenarios, test_tabs {
  play(() => {
    Monday { mads, nina, .. } = monday_morning()
    ed = walk_in_for(mads, tuesday, "Ed", 30, "20 12 34 56")
    tab = mads.open_tab("/")
    move_from_desk(tab, tuesday, friday)
    promise(nina, ed, thursday)
    wait(5s)
    expect to_call(tab) == ["Ed's Bullitt", "Promised for Thursday 14 January", call_ed]
    promise(nina, ed, none)
    wait(5s)
    expect to_call(tab) == ["Ed's Bullitt", call_ed]
    mark_finished(nina, ed)
    wait(5s)
    expect to_call(tab) == ["Ed's Bullitt", call_ed]
    mark_collected(nina, ed)
    wait(5s)
    expect tab.count(css(".to-call")) == 0
  })
}

test "a move whose reply is lost still lists its walk-ins, on each of that mechanic's devices"
    with scenarios, test_tabs {
  play(() => {
    Monday { mads, nina, .. } = monday_morning()
    _ = walk_in_for(mads, tuesday, "Ed", 30, "20 12 34 56")
    _ = walk_in_for(mads, friday, "Gus", 20, "")
    (tab, reloads) = (mads.open_tab("/"), each(true, false))
    tab.click("Move a day")
    choose_days(tab, tuesday, friday)
    tab.set_network(:lost_reply(if reloads { 1 } else { 100 }))
    tab.click("Move them")
    if reloads { tab.reload() } else { wait(45s) }
    tab.set_network(:ok)
    wait(1m)
    expect to_call(tab) == only_ed

    kill()
    start([])
    phone = open_tab("/", browser: "phone")
    sign_in_by_form(phone, "mads", "a-password")
    expect to_call(phone) == only_ed
    phone.click("Sign out")
    sign_in_by_form(phone, "mads", "a-password")
    expect to_call(phone) == only_ed and to_call(nina.open_tab("/")).is_empty()

    phone.click("Close this list")
    wait(1m)
    expect to_call(phone).is_empty() and to_call(tab).is_empty()
  })
}

test "closing the list only removes the walk-ins, and the days, that its screen showed"
    with scenarios, test_tabs {
  play(() => {
    mads = monday_morning().mads
    _ = walk_in_for(mads, tuesday, "Ed", 30, "20 12 34 56")
    _ = walk_in_for(mads, wednesday, "Fi", 45, "")
    phone = mads.open_tab("/")
    move_from_desk(phone, tuesday, friday)
    expect to_call(phone) == only_ed

    // His computer moves Fi, or moves Ed again.
    (day, new_day, left) = each<(Date, Date, List<Text>)>(
      (wednesday, friday, ["Fi's Bullitt", for_friday, no_number]),
      (friday, thursday, ["Ed's Bullitt", "Promised for Thursday 14 January", call_ed]),
    )
    reschedule(mads, day, new_day)
    expect to_call(phone) == only_ed
    phone.click("Close this list")
    wait(5s)
    expect to_call(phone) == left
  })
}

test "a list that an earlier release kept in the browser is taken over, once"
    with scenarios, test_tabs {
  play(() => {
    mads = monday_morning().mads
    ed = walk_in_for(mads, friday, "Ed", 30, "20 12 34 56")
    tab = mads.open_tab("/loaners")
    tab.store(:local, "walk-ins to call", json.fill(`{"ids": [?]}`, ed))
    tab.visit("/")
    expect to_call(tab) == only_ed and to_call(mads.open_tab("/", browser: "phone")) == only_ed
    tab.click("Close this list")
    tab.reload()
    expect to_call(tab).is_empty()
  })
}

type Screen = Int where 0 <= it <= 2  // Mads's two devices, and then Nina's
type WalkIn = Int where 0 <= it <= 2
type Weekday = Int where 0 <= it <= 4
type Mishap = nothing | reply_is_lost | replies_are_lost | server_restarts

type Errand = move_day_of(WalkIn, to: Weekday, Screen, Mishap) | close_list(Screen)

fn weekday(number: Weekday) -> Date { monday.plus_days(number) else panic("it's in 2027") }

// The dialog may be left open.
fn move_despite(mishap: Mishap, tab: BrowserTab, day: Date, new_day: Date) {
  tab.click("Move a day")
  choose_days(tab, day, new_day)
  if mishap is not :nothing { tab.set_network(:lost_reply(100)) }
  tab.click("Move them")
  match mishap {
    :nothing | :reply_is_lost => {}
    :replies_are_lost => wait(45s)
    :server_restarts => {
      kill()
      start([])
    }
  }

  tab.set_network(:ok)
  if mishap is :reply_is_lost { tab.reload() }
  wait(10s)
}

test "whatever is lost, each desk lists just whom its mechanic has moved since closing the list" (
  errands: [Errand; 4],
) with scenarios, test_tabs {
  set_time_limit(5m)
  play(() => {
    Monday { mads, nina, .. } = monday_morning()
    var days: List<Weekday> = [1, 1, 2], moved: List<List<Int>> = [[], []]
    ids = List.filled_by(3, who => walk_in_for(mads, weekday(days[who]), "W{who}", 30, ""))
    tabs = [mads.open_tab("/"), mads.open_tab("/", browser: "phone"), nina.open_tab("/")]
    for errand in errands {
      match errand {
        :move_day_of(who, new_day, screen, mishap) => {
          day = days[who]
          move_despite(mishap, tabs[screen], weekday(day), weekday(new_day))

          // A move to the same day is refused, and a reload may come before one has been sent.
          has_moved = repair(mads, ids[who]).promised != weekday(day)
          expect has_moved == (new_day != day) or mishap is :reply_is_lost
          for other in 0..days.size {
            if days[other] != day or not has_moved { continue }
            days[other] = new_day
            if not moved[screen / 2].has(other) { moved[screen / 2].push(other) }
          }
        }
        :close_list(screen) => if not moved[screen / 2].is_empty() {
          tabs[screen].click("Close this list")
          moved[screen / 2].clear()
        }
      }

      wait(3s)
      for screen, tab in tabs {
        if tab.count(css("dialog")) > 0 { tab.click("Cancel") }
        expect tab.texts(css(".to-call .repair-link"))
          == moved[screen / 2].map(who => "W{who}'s Bullitt")
      }
    }
  })
}
