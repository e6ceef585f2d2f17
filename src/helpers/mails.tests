// Reading the mail about a repair. Its sentences are spelled out here, apart from news.stet's own.
import server/scenarios { Checkpoint, checkpoint, last_as_reply, set_peer, wait }

pub const is_ready = "Your bike is ready to collect."
pub const not_ready = "Your own bike isn't ready yet."
pub const more_work = "Sorry, your bike needs more work before you can collect it."
pub const is_canceled = "Your repair has been canceled."

pub const is_riding = "You're riding one of our loaners."
pub const not_held = "We aren't holding a loaner for you."
pub const no_longer_held = "We're no longer holding a loaner for you."
pub const ran_out = "Your hold ran out, so we're no longer holding a loaner for you."
pub const ask_again = "If you still need one, ask again and you'll get your place in line back."
pub const withdrawn = "Sorry, we can no longer promise a day for your bike."

// These begin a sentence.
pub const loaner_prefix = "We're holding a loaner for you: "
pub const deadline_prefix = "It's held until "
pub const day_prefix = "We've promised your bike for "

// A day is written as in "Tuesday 12 January".
pub fn is_held(loaner: Str, day: Str) -> Text {
  "{loaner_prefix}{loaner}. {deadline_prefix}{day} at 18:00."
}

pub fn is_promised(day: Str) -> Text { "{day_prefix}{day}." }

// Gives the news in the mail that `act` causes to be sent to them, if there is one.
pub fn mail_to<E>(name: Str, act: fn() fails E) -> Text? {
  since = checkpoint()
  act()
  wait(30s)
  news_since(since, name)
}

pub fn mail_once_relay_is_back(name: Str) -> Text? {
  wait(1m)
  mail_to(name, () => {
    set_peer("smtp", :ok)
    wait(20m)
  })
}

pub fn news_since(since: Checkpoint, name: Str) -> Text? {
  sent = since.outgoing_calls("MAIL {name}@example.com")
  expect sent.size <= 1
  if sent.is_empty() { none } else { news_in(last_as_reply(sent).body) }
}

// Every mail ends with the same link, and has nothing else but its news.
pub fn news_in(body: Str) -> Text {
  news = body.strip_suffix("\n\nFollow your repair at https://app.example\n") else panic("no link")
  news.replace("\n", " ")
}
