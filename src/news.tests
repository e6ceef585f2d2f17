import server/scenarios { checkpoint, last_as_reply, set_peer, wait }
import ./account { signed_in }
import ./lending
import ./loaners { add_loaner }
import ./main { play }
import ./repairs { mark_collected, mark_finished }
import ./requests { carrying, customer }

// Gives the news in the mail that `act` causes to be sent to them, if there is one.
fn mail_to<E>(name: Str, act: fn() fails E) -> Text? {
  since = checkpoint()
  act()
  wait(30s)
  sent = since.outgoing_calls("MAIL {name}@example.com")
  expect sent.size <= 1
  if sent.is_empty() { none } else { news_in(last_as_reply(sent).body) }
}

// Every mail ends with the same link, and has nothing else but its news.
fn news_in(body: Str) -> Text {
  news = body.strip_suffix("\n\nFollow your repair at https://app.example\n") else panic("no link")
  news.replace("\n", " ")
}

test "a customer is mailed when their loaner or their bike is waiting" with scenarios {
  play(() => {
    (mads, (_, id)) = (signed_in("admin"), customer("ann", carrying(seats: 2)))
    _ = customer("bo", carrying(seats: 2))
    var trike = ""
    expect mail_to("ann", () => { trike = add_loaner(mads, "Trike", seats: 2) })
      == "We're holding a loaner for you: Trike."
    expect mail_to("ann", () => mads.send(Server.lending.lend(trike, id))) is none
    expect mail_to("ann", () => mark_finished(mads, id)) == "Your bike is ready to collect."
    expect mail_to("ann", () => mads.send(Server.repairs.reopen(id)))
      == "Sorry, your bike needs more work before you can collect it."
    expect mail_to("bo", () => mark_finished(mads, id)) is none
    expect mail_to("bo", () => mark_collected(mads, id)) == "We're holding a loaner for you: Trike."
    expect mail_to("bo", () => mads.send(Server.loaners.take_out_of_service(trike)))
      == "We're no longer holding a loaner for you."
  })
}

test "a customer isn't mailed about what they did themselves" with scenarios {
  play(() => {
    ((ann, anns), (_, bos)) =
      (customer("ann", carrying(seats: 2)), customer("bo", carrying(seats: 2)))
    expect mail_to("ann", () => ann.send(Server.requests.cancel(anns))) is none
    expect mail_to("bo", () => signed_in("admin").send(Server.requests.cancel(bos)))
      == "Your repair has been canceled."
  })
}

test "news that's out of date by the time the mail works again isn't sent" with scenarios {
  play(() => {
    (mads, (_, id)) = (signed_in("admin"), customer("ann", carrying(seats: 2)))
    set_peer("smtp", :down)
    _ = add_loaner(mads, "Trike", seats: 2)
    wait(1m)
    mark_finished(mads, id)
    wait(1m)
    expect mail_to("ann", () => {
      set_peer("smtp", :ok)
      wait(20m)
    }) == "Your bike is ready to collect."
  })
}

test "a customer whose repair is reopened is told whether a loaner is held" with scenarios {
  play(() => {
    (mads, (_, id)) = (signed_in("admin"), customer("ann", carrying(seats: 2)))
    _ = add_loaner(mads, "Trike", seats: 2)
    (is_anyone_next, loaner_news) = each(
      (false, "We're holding a loaner for you: Trike."),
      (true, "We aren't holding a loaner for you."),
    )
    if is_anyone_next { _ = customer("bo", carrying(seats: 2)) }
    mark_finished(mads, id)
    wait(1m)
    expect mail_to("ann", () => mads.send(Server.repairs.reopen(id)))
      == "Sorry, your bike needs more work before you can collect it. {loaner_news}"
  })
}

test "news of a loaner doesn't hide that a bike isn't ready after all" with scenarios {
  play(() => {
    (mads, (_, id)) = (signed_in("admin"), customer("ann", carrying(seats: 2)))
    expect mail_to("ann", () => mark_finished(mads, id)) == "Your bike is ready to collect."
    set_peer("smtp", :down)
    mads.send(Server.repairs.reopen(id))
    wait(1m)
    _ = add_loaner(mads, "Trike", seats: 2)
    expect mail_to("ann", () => {
      set_peer("smtp", :ok)
      wait(20m)
    }) == "We're holding a loaner for you: Trike. Your own bike isn't ready yet."
  })
}
