import tasks
import test_tabs { css, open_blank_tab }
import server/scenarios { kill, move_clock, start, wait }
import ./helpers/accounts { joined, sign_in_by_form, signed_in }
import ./helpers/calendar { begin_at, january, moment, server_time, wait_until }
import ./helpers/customers { carrying, change_request, customer, offer_to, open_job }
import ./helpers/mechanics { add_loaner, book_in }
import ./lending
import ./main { play }
import ./job { Request }
import ./requests

test "a hold runs out at 18:00 on the next weekday, and the bike is offered on" with scenarios {
  play(() => {
    begin_at(january("11T10:00"))
    _ = add_loaner(signed_in("admin"), "Trike", seats: 2)
    ((ann, id), (bo, _)) = (customer("ann", carrying(seats: 2)), customer("bo", carrying(seats: 2)))
    wait_until(january("12T17:00"))
    change_request(ann, carrying(seats: 1))
    wait_until(january("12T17:59"))
    expect [offer_to(ann), offer_to(bo)] == [some("Trike"), none]
    expect open_job(ann).held_until == january("12T18:00")

    wait_until(january("12T18:01"))
    expect [offer_to(ann), offer_to(bo)] == [none, some("Trike")]
    expect open_job(bo).held_until == january("13T18:00")
    expect open_job(ann).loan is :not_needed and open_job(ann).status is :requested

    // She gets her place back, ahead of Cy, but not the bike.
    (cy, _) = customer("cy", carrying(seats: 1))
    ann.send(Server.requests.set_wants_loaner(id, true))
    expect open_job(ann).loan is :waiting and offer_to(bo) == "Trike"
    wait_until(january("13T18:01"))
    expect [offer_to(ann), offer_to(bo), offer_to(cy)] == [some("Trike"), none, none]
  })
}

test "a hold that ran out while the server was down has ended once it has started" with scenarios {
  play(() => {
    begin_at(january("11T10:00"))
    _ = add_loaner(signed_in("admin"), "Trike", seats: 2)
    ((ann, _), (bo, _)) = (customer("ann", carrying(seats: 2)), customer("bo", carrying(seats: 2)))
    wait_until(january("12T12:00"))
    kill()
    wait_until(january("14T09:00"))
    start([])
    expect [offer_to(ann), offer_to(bo)] == [none, some("Trike")]
    expect open_job(ann).hold_ran_out and open_job(bo).held_until == january("15T18:00")
  })
}

test "a bike that's lent before the deadline is still out a week later" with scenarios {
  play(() => {
    begin_at(moment("2027-10-29T10:00:00+02:00"))
    mads = signed_in("admin")
    (trike, (ann, id)) = (add_loaner(mads, "Trike", seats: 2), customer("ann", carrying(seats: 2)))
    expect open_job(ann).held_until == moment("2027-11-01T17:00:00Z")
    wait_until(moment("2027-11-01T16:59:00Z"))
    mads.send(Server.lending.lend(trike, id))
    wait(168h)
    expect open_job(ann).loan.on_loan()?.id == trike and open_job(ann).request.wants_loaner
  })
}

// The clock jumps, so the call gets in before the server has noticed the time.
test "a call that comes just after the deadline can't save the hold" with scenarios {
  play(() => {
    begin_at(january("11T10:00"))
    mads = signed_in("admin")
    (trike, (ann, id)) = (add_loaner(mads, "Trike", seats: 2), customer("ann", carrying(seats: 2)))
    (bo, _) = customer("bo", carrying(seats: 2))
    move_clock(32h)
    match each(0..3) {
      0 => ann.send(Server.requests.set_wants_loaner(id, true))
      1 => change_request(bo, carrying(seats: 1))
      else => {
        expect mads.send(Server.lending.lend(trike, id)) fails e
          and e.message == "ann's hold has run out, so they have to ask again."
        wait(2s)
      }
    }

    expect [offer_to(ann), offer_to(bo)] == [none, some("Trike")]
  })
}

test "of a loan, a new request and a deadline that come at once, only one gets the bike"
    with scenarios {
  play(() => {
    begin_at(january("11T10:00"))
    mads = signed_in("admin")
    (trike, (ann, id)) = (add_loaner(mads, "Trike", seats: 2), customer("ann", carrying(seats: 2)))
    bo = joined("bo")
    early_by = each(0ms, 5ms, 1s)
    move_clock(january("12T18:00") - early_by - server_time())
    replies = simulate(only: [], () => tasks.map_index(2, i => if i == 0 {
      mads.post_call(Server.lending.lend(trike, id))
    } else {
      bo.post_call(Server.requests.add(carrying(seats: 2)))
    }))

    wait(5s)
    was_lent = replies[0].status() == 200
    expect was_lent
      or replies[0].contains("ann's hold has run out")
      or replies[0].contains("Trike is now being held for bo.")
    expect early_by != 0ms or not was_lent
    expect (open_job(ann).loan is :lent(_)) == was_lent and open_job(ann).hold_ran_out != was_lent
    expect offer_to(bo) == if was_lent { none } else { some("Trike") }
  })
}

// If Ann's ran out first, Cy would be offered Bus, which isn't the smallest.
test "holds that run out together are offered on together" with scenarios {
  play(() => {
    mads = signed_in("admin")
    _ = (add_loaner(mads, "Bus", seats: 4), add_loaner(mads, "Trike", seats: 2))
    _ = (customer("ann", carrying(seats: 4)), customer("bo", carrying(seats: 2)))
    ((cy, _), (di, _)) = (customer("cy", carrying(seats: 1)), customer("di", carrying(seats: 1)))
    wait(36h)
    expect [offer_to(cy), offer_to(di)] == [some("Trike"), some("Bus")]
  })
}

// ## Through the page

test "the pages give the deadline, and then say that the hold ran out" with scenarios, test_tabs {
  play(() => {
    begin_at(january("11T10:00"))
    mads = signed_in("admin")
    _ = add_loaner(mads, "Trike", seats: 2)
    ((_, id), _) = (customer("ann", carrying(seats: 2)), customer("bo", carrying(seats: 2)))
    (phone, desk) = (open_blank_tab("phone"), mads.open_tab("/repairs/{id}"))
    phone.set_time_zone("Asia/Tokyo")
    phone.visit("/")
    sign_in_by_form(phone, "ann", "a-password")
    expect phone.texts(css(".deadline")) == ["It's held until Tuesday 12 January at 18:00."]
    expect desk.texts(css(".deadline")) == ["Until Tuesday 12 January at 18:00"]

    move_clock(32h)
    wait(15s)
    expect phone.is_visible("Your hold ran out") and desk.is_visible("Their hold ran out")
    if each(false, true) {
      phone.click("I need a loaner")
    } else {
      desk.click("They still need one")
    }

    wait(15s)
    expect phone.is_visible("You're in line for a loaner")
    expect desk.is_visible("They're waiting for a loaner")

    // This time it's her own choice.
    phone.click("I don't need a loaner")
    phone.click("Do without")
    expect phone.is_visible("You're managing without a loaner")
  })
}

test "the desk gives each hold's deadline, and a walk-in's number" with scenarios, test_tabs {
  play(() => {
    begin_at(january("15T10:00"))
    mads = signed_in("admin")
    for name in ["Trike", "Bus", "Van"] { _ = add_loaner(mads, name, seats: 2) }
    with_phone = Request { ..carrying(seats: 2), phone: "+45 20 12 34 56" }
    _ = book_in(mads, "W".repeat(100), with_phone, minutes: 30)
    _ = (customer("ann", with_phone), book_in(mads, "Bo", carrying(seats: 2)))
    _ = book_in(mads, "Cy", with_phone)
    tab = mads.open_tab("/")
    expect tab.texts(css(".deadline")) == List.filled(3, "Until Monday 18 January at 18:00")
    expect tab.texts(css(".phone"))
      == ["They get no mail, so call +45 20 12 34 56", "They get no mail, and gave no number"]
    expect tab.attribute("+45 20 12 34 56", "href") == "tel:+4520123456"
    for width in [390, 1280] {
      tab.resize(width, 800)
      expect not tab.overflows_horizontally(css("html"))
    }
  })
}
