// Mails a customer when there's a reason to come to the workshop, or no longer is one, and when the
// day that they were promised changes. `verdict` says when a mail is sent, left or dropped.
import error
import json { Json }
import smtp
import time { Date }
import server/jobs
import server/mail
import server/members { Members }
import server/saved_state { Tx }
import ./deadline
import ./job { Job }
import ./loans { loan_of }
import ./mail_settings
import ./promised_day
import ./state { State, database, opened }

// If a mail that `has_promise_news` hasn't gone out, whatever replaces it has to tell that too. One
// that `was_kept` waited for its account to be enabled.
data News {
  customer_id: Text,
  sentence: Text,
  has_promise_news: Bool = false,
  was_kept: Bool = false,
}

News is Json { is_saved = true }

// Each mail is queued under its customer's id.
data Outbox {}

Outbox is jobs.Queue {
  name = "news"
  Value = News
}

// ## What has changed

// Where a customer stands with their bike and the loaners.
type Standing = on_foot | offered(Hold) | riding | ready | collected | canceled

fn Standing.is_unfinished(self) -> Bool { self is :on_foot | :offered(_) | :riding }

// A hold that an earlier release saved has no deadline until the first change.
data Hold { loaner: Text, until: Moment? }

// All that a mail says of a job.
data Facts { standing: Standing, promised: Date?, hold_ran_out: Bool }

// `was` and `now` differ.
data Change { customer_id: Text, was: Facts, now: Facts, has_had_a_day: Bool }

fn find_change(before: State, after: State, id: Str) -> Change? {
  if after.is_walk_in(id) { return none }
  (old_row, row) = (try before.jobs.get(id), try after.jobs.get(id))
  (was, now) = (facts_of(before, id, opened(old_row)), facts_of(after, id, opened(row)))
  if was == now { return none }
  has_had_a_day = now.promised is not none or after.withdrawn_days.has(id)
  Change { customer_id: row.owner, was, now, has_had_a_day }
}

fn facts_of(db: State, id: Str, job: Job) -> Facts {
  standing: Standing = match (job.stage, loan_of(db, id, job)) {
    (:finished, _) => :ready
    (:collected, _) => :collected
    (:canceled, _) => :canceled
    (:unfinished, :offered(loaner)) =>
      :offered(Hold { loaner: loaner.bike.name, until: db.deadlines.get(id) })
    (:unfinished, :lent(_)) => :riding
    (:unfinished, _) => :on_foot
  }

  Facts { standing, promised: db.promises.get(id), hold_ran_out: job.hold_ran_out }
}

// The news that a bike is ready may have replaced that of its day, or of its withdrawal, so
// reopening tells it afresh.
fn Change.has_promise_news(self) -> Bool {
  is_reopened = @was.standing is :ready and @now.standing.is_unfinished()
  @now.promised != @was.promised or (is_reopened and @has_had_a_day)
}

// A `notable` change of standing is mailed for its own sake. A `slight` one only changes whether
// they're said to have let a hold run out, as when they ask again and have to wait.
type Weight = notable | quiet | slight

fn Change.weight(self, user_id: Str) -> Weight {
  if @was.standing == @now.standing {
    return if @was.promised == @now.promised { :slight } else { :quiet }
  }

  // A hold may happen to run out in its own customer's change.
  has_run_out = @now.hold_ran_out and not @was.hold_ran_out
  is_own_doing = @customer_id == user_id and not has_run_out
  if not is_own_doing and is_worth_a_mail(@was.standing, @now.standing) { :notable } else { :quiet }
}

// There's no mail for what happens at the desk.
table is_worth_a_mail(was: Standing, now: Standing) -> Bool {
  _           | :collected                         => false
  _           | :canceled or :ready or :offered(_) => true
  :ready      | _                                  => true
  :offered(_) | :on_foot                           => true
  _           | _                                  => false
}

// ## What's still owed

// A customer has at most one mail waiting. Only a later release's can't be read.
type Unsent = nothing | mail(News) | unreadable

fn find_unsent(tx: Tx, customer_id: Str) -> Unsent {
  queued = Outbox {}.first_for(tx, customer_id) catch _ { return :unreadable }
  if queued is some(job) { :mail(job.value) } else { :nothing }
}

// What a customer has yet to hear of, even if no change is notable.
data Owed { promise: Bool = false, kept_mail: Bool = false }

fn owed_after(change: Change, tx: Tx) -> Owed {
  earlier = match find_unsent(tx, change.customer_id) {
    :nothing => Owed {}
    :mail(news) => Owed {
      promise: news.has_promise_news,
      kept_mail: news.was_kept or tx.members.get(change.customer_id)?.disabled == true,
    }
    // It's better to repeat the news than to lose it.
    :unreadable => Owed { promise: true, kept_mail: true }
  }

  Owed {
    // The mail is by customer, so this mustn't pass from a canceled repair to their next.
    promise: change.has_promise_news()
      or (earlier.promise and change.now.standing is not :canceled),
    kept_mail: earlier.kept_mail and change.now.standing is not :collected,
  }
}

// ## What becomes of their mail

// Sending takes the place of any mail that's waiting. `leave` and `drop` are about that mail too.
type Verdict = send | leave | drop

table verdict(weight: Weight, owed: Owed, is_unfinished: Bool) -> Verdict {
  :notable | _                            | _    => :send
  _        | Owed { kept_mail: true, .. } | _    => :send
  :slight  | _                            | _    => :leave  // It's still true enough.
  :quiet   | Owed { promise: true, .. }   | true => :send
  :quiet   | _                            | _    => :drop  // It's out of date.
}

// The store runs this at the end of every change, so a mail is saved along with its cause.
pub fn queue_mail(before: State, after: State, edit tx: Tx) {
  for id in before.open_job_ids() {
    change = find_change(before, after, id) else continue
    (weight, owed) = (change.weight(tx.user_id), owed_after(change, tx))
    match verdict(weight, owed, change.now.standing.is_unfinished()) {
      :send => replace_unsent(edit tx, write_news(change, weight, owed))
      :leave => {}
      :drop => Outbox {}.remove_for(edit tx, change.customer_id)
    }
  }
}

// Call this as an account is enabled. Any mail that was kept from it then goes at once, but a later
// release's has to wait for that release.
pub fn release_kept_mail(edit tx: Tx, customer_id: Str) {
  if find_unsent(tx, customer_id) is :mail(news) {
    replace_unsent(edit tx, News { ..news, was_kept: true })
  }
}

fn replace_unsent(edit tx: Tx, news: News) {
  Outbox {}.remove_for(edit tx, news.customer_id)
  Outbox {}.add(edit tx, news.customer_id, news)
}

// ## What it says

// A notable change comes first in its mail, and otherwise the promise does.
fn write_news(change: Change, weight: Weight, owed: Owed) -> News {
  now = change.now
  var said = sentences(change.was.standing, now.standing, now.hold_ran_out)
  if now.standing.is_unfinished()
      and promise_sentence(now.promised, owed.promise) is some(sentence) {
    if weight is :notable { said.push(sentence) } else { said.insert(0, sentence) }
  }

  News {
    customer_id: change.customer_id,
    sentence: said.join(".\n"),
    has_promise_news: owed.promise,
    was_kept: owed.kept_mail,
  }
}

// A mail may replace one that they never got, so it says where both the repair and the loaner
// stand.
fn sentences(was: Standing, now: Standing, hold_ran_out: Bool) -> List<Text> {
  more_work = "Sorry, your bike needs more work before you can collect it"
  not_ready = "Your own bike isn't ready yet"
  not_held = "We aren't holding a loaner for you"
  riding = "You're riding one of our loaners"
  match (was, now) {
    (_, :collected) => panic("there's no mail once a bike is collected")
    (_, :canceled) => ["Your repair has been canceled"]
    (_, :ready) => ["Your bike is ready to collect"]
    (:ready, :offered(hold)) => [more_work, holding(hold)]
    (:ready, :on_foot) => [more_work, not_held]
    (:ready, :riding) => [more_work, riding]
    (_, :offered(hold)) => [holding(hold), not_ready]
    (_, :riding) => [riding, not_ready]
    (_, :on_foot) if hold_ran_out => [
      "Your hold ran out, so we're no longer holding a loaner for you",
      "If you still need one, ask again and you'll get your place in line back",
      not_ready,
    ]
    (:offered(_), :on_foot) => ["We're no longer holding a loaner for you", not_ready]
    (_, :on_foot) => [not_held, not_ready]
  }
}

fn promise_sentence(promised: Date?, has_promise_news: Bool) -> Text? {
  match promised {
    some(day) => "We've promised your bike for {promised_day.in_words(day)}"
    none if has_promise_news => "Sorry, we can no longer promise a day for your bike"
    none => none
  }
}

fn holding(hold: Hold) -> Text {
  until = deadline.in_words(hold.until else panic("a change leaves each hold with a deadline"))
  "We're holding a loaner for you: {hold.loaner}.\nIt's held until {until}"
}

// ## Sending

// Sends the queued mail until the server stops. A customer's mails go one at a time, so that old
// news can't arrive last.
pub fn send_all() {
  one_at_a_time = jobs.Options { max_concurrent_per_owner: 1 }
  Outbox {}.run_calls(database, :one_peer, send, options: one_at_a_time)
}

// If this fails, it's called again later.
fn send(queued: jobs.Job<News>) {
  claim before mail.try_send_smtp(_, _, _) {
    last Members.get(_, id) returned some(member)
      and id == queued.value.customer_id
      and not member.disabled
  }

  customer = database.members().get(queued.value.customer_id) else return

  // This isn't counted as a failure, so the mail is kept for however long they're disabled.
  if customer.disabled { fail jobs.again_in(10m) }

  address = smtp.Address.parse_international(customer.name)
    else fail jobs.give_up(error.other("bad address"))

  mailer = mail_settings.mailer()
  message = smtp.Mail {
    sender: smtp.Mailbox { name: "", address: mailer.sender },
    to: [smtp.Mailbox { name: "", address }],
    subject: "News from the bike workshop",
    text: "{queued.value.sentence}.\n\nFollow your repair at {mail_settings.site_url()}\n",
  }

  jobs.require_sent(mail.try_send_smtp(mailer.relay, queued.idempotency_key, message))
}
