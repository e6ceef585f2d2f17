// Mails a customer when there's a reason to come to the workshop, or no longer is one, and
// when the day that they were promised changes.
import error
import json { Json }
import smtp
import time { Date }
import server/jobs
import server/mail
import server/members { Members }
import server/saved_state { Tx }
import ./deadline
import ./job { Job }
import ./loans { loan_of }
import ./mail_settings
import ./promised_day
import ./state { State, database, opened, walk_in }

// If a mail that `has_promise_news` hasn't gone out, whatever replaces it has to tell that too. One
// that `was_kept` waited for its account to be enabled.
data News {
  customer_id: Text,
  sentence: Text,
  has_promise_news: Bool = false,
  was_kept: Bool = false,
}

News is Json { is_saved = true }

// Each mail is queued under its customer's id.
data Outbox {}

Outbox is jobs.Queue {
  name = "news"
  Value = News
}

// As much of a job as its customer is mailed about.
type Standing = on_foot | offered(Hold) | riding | ready | collected | canceled

fn Standing.is_unfinished(self) -> Bool { self is :on_foot | :offered(_) | :riding }

// A hold that an earlier release saved has no deadline until the first change.
data Hold { loaner: Text, until: Moment? }

// The store runs this at the end of every change, so a mail is saved along with its cause.
pub fn queue_mail(before: State, after: State, edit tx: Tx) {
  for id in before.open_job_ids() {
    (some(old_row), some(row)) = (before.jobs.get(id), after.jobs.get(id)) else continue
    (was, now) = (standing(before, id, opened(old_row)), standing(after, id, opened(row)))
    promised = after.promises.get(id)

    // The news that a bike is ready may have replaced that of its day, or of its withdrawal, so
    // reopening tells it afresh.
    is_reopened = was is :ready and now.is_unfinished()
    has_had_a_day = promised is not none or after.withdrawn_days.has(id)
    is_new_promise = promised != before.promises.get(id) or (is_reopened and has_had_a_day)
    is_same = was == now and not is_new_promise
    (had_run_out, hold_ran_out) = (opened(old_row).hold_ran_out, opened(row).hold_ran_out)
    if (is_same and hold_ran_out == had_run_out) or row.owner == walk_in { continue }

    // A kept mail is written afresh by any change to what it says, until the bike is collected.
    was_kept = now is not :collected and owes_kept_news(tx, row.owner)
    if is_same and not was_kept { continue }

    // The mail is by customer, so this mustn't pass from a canceled repair to their next.
    has_promise_news = is_new_promise or (now is not :canceled and owes_promise_news(tx, row.owner))

    // Any news that hasn't gone out yet is out of date.
    Outbox {}.remove_for(edit tx, row.owner)
    has_run_out = hold_ran_out and not had_run_out
    is_news = was != now and (row.owner != tx.user_id or has_run_out) and is_worth_a_mail(was, now)
    if not is_news and not was_kept and not (has_promise_news and now.is_unfinished()) { continue }

    var said = sentences(was, now, hold_ran_out)
    if now.is_unfinished() and promise_sentence(promised, has_promise_news) is some(sentence) {
      if is_news { said.push(sentence) } else { said.insert(0, sentence) }
    }

    news = News { customer_id: row.owner, sentence: said.join(".\n"), has_promise_news, was_kept }
    Outbox {}.add(edit tx, row.owner, news)
  }
}

// A customer has at most one mail waiting.
fn owes_promise_news(tx: Tx, customer_id: Str) -> Bool {
  // Only a later release's mail can't be read. It's better to repeat the news than to lose it.
  unsent = Outbox {}.first_for(tx, customer_id) catch _ { return true }
  unsent?.value.has_promise_news == true
}

fn owes_kept_news(tx: Tx, customer_id: Str) -> Bool {
  unsent = Outbox {}.first_for(tx, customer_id) catch _ { return true }
  unsent is some(job) and (job.value.was_kept or tx.members.get(customer_id)?.disabled == true)
}

// Call this as an account is enabled. Any mail that was kept from it then goes at once.
pub fn release_kept_mail(edit tx: Tx, customer_id: Str) {
  // A later release's mail has to wait for that release.
  unsent = Outbox {}.first_for(tx, customer_id) catch _ { return }
  kept = unsent else return
  Outbox {}.remove_for(edit tx, customer_id)
  Outbox {}.add(edit tx, customer_id, News { ..kept.value, was_kept: true })
}

fn standing(db: State, id: Str, job: Job) -> Standing {
  match (job.stage, loan_of(db, id, job)) {
    (:finished, _) => :ready
    (:collected, _) => :collected
    (:canceled, _) => :canceled
    (:unfinished, :offered(loaner)) =>
      :offered(Hold { loaner: loaner.bike.name, until: db.deadlines.get(id) })
    (:unfinished, :lent(_)) => :riding
    (:unfinished, _) => :on_foot
  }
}

// There's no mail for what happens at the desk.
table is_worth_a_mail(was: Standing, now: Standing) -> Bool {
  _           | :collected                         => false
  _           | :canceled or :ready or :offered(_) => true
  :ready      | _                                  => true
  :offered(_) | :on_foot                           => true
  _           | _                                  => false
}

// A mail may replace one that they never got, so it says where both the repair and the loaner
// stand.
fn sentences(was: Standing, now: Standing, hold_ran_out: Bool) -> List<Text> {
  more_work = "Sorry, your bike needs more work before you can collect it"
  not_ready = "Your own bike isn't ready yet"
  not_held = "We aren't holding a loaner for you"
  riding = "You're riding one of our loaners"
  match (was, now) {
    (_, :collected) => panic("there's no mail once a bike is collected")
    (_, :canceled) => ["Your repair has been canceled"]
    (_, :ready) => ["Your bike is ready to collect"]
    (:ready, :offered(hold)) => [more_work, holding(hold)]
    (:ready, :on_foot) => [more_work, not_held]
    (:ready, :riding) => [more_work, riding]
    (_, :offered(hold)) => [holding(hold), not_ready]
    (_, :riding) => [riding, not_ready]
    (_, :on_foot) if hold_ran_out => [
      "Your hold ran out, so we're no longer holding a loaner for you",
      "If you still need one, ask again and you'll get your place in line back",
      not_ready,
    ]
    (:offered(_), :on_foot) => ["We're no longer holding a loaner for you", not_ready]
    (_, :on_foot) => [not_held, not_ready]
  }
}

fn promise_sentence(promised: Date?, has_promise_news: Bool) -> Text? {
  match promised {
    some(day) => "We've promised your bike for {promised_day.in_words(day)}"
    none if has_promise_news => "Sorry, we can no longer promise a day for your bike"
    none => none
  }
}

fn holding(hold: Hold) -> Text {
  until = deadline.in_words(hold.until else panic("a change leaves each hold with a deadline"))
  "We're holding a loaner for you: {hold.loaner}.\nIt's held until {until}"
}

// Sends the queued mail until the server stops. A customer's mails go one at a time, so that old
// news can't arrive last.
pub fn send_all() {
  one_at_a_time = jobs.Options { max_concurrent_per_owner: 1 }
  Outbox {}.run_calls(database, :one_peer, send, options: one_at_a_time)
}

// If this fails, it's called again later.
fn send(queued: jobs.Job<News>) {
  claim before mail.try_send_smtp(_, _, _) {
    last Members.get(_, id) returned some(member)
      and id == queued.value.customer_id
      and not member.disabled
  }

  customer = database.members().get(queued.value.customer_id) else return

  // This isn't counted as a failure, so the mail is kept for however long they're disabled.
  if customer.disabled { fail jobs.again_in(10m) }

  address = smtp.Address.parse_international(customer.name)
    else fail jobs.give_up(error.other("bad address"))

  mailer = mail_settings.mailer()
  message = smtp.Mail {
    sender: smtp.Mailbox { name: "", address: mailer.sender },
    to: [smtp.Mailbox { name: "", address }],
    subject: "News from the bike workshop",
    text: "{queued.value.sentence}.\n\nFollow your repair at {mail_settings.site_url()}\n",
  }

  jobs.require_sent(mail.try_send_smtp(mailer.relay, queued.idempotency_key, message))
}
