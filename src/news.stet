// Mails a customer when there's a reason to come to the workshop, or no longer is one.
import error
import json { Json }
import smtp
import server/jobs
import server/mail
import server/saved_state { Tx }
import ./deadline
import ./job { Job }
import ./loans { loan_of }
import ./mail_settings
import ./state { State, database, opened, walk_in }

data News { customer_id: Text, sentence: Text }

News is Json { is_saved = true }

// Each mail is queued under its customer's id.
data Outbox {}

Outbox is jobs.Queue {
  name = "news"
  Value = News
}

// As much of a job as its customer is mailed about.
type Standing = on_foot | offered(Hold) | riding | ready | collected | canceled

// A hold that an earlier release saved has no deadline until the first change.
data Hold { loaner: Text, until: Moment? }

// The store runs this at the end of every change, so a mail is saved along with its cause.
pub fn queue_mail(before: State, after: State, edit tx: Tx) {
  for id in before.open_job_ids() {
    (some(old_row), some(row)) = (before.jobs.get(id), after.jobs.get(id)) else continue
    (was, now) = (standing(before, id, opened(old_row)), standing(after, id, opened(row)))
    if was == now or row.owner == walk_in { continue }

    // Any news that hasn't gone out yet is out of date.
    Outbox {}.remove_for(edit tx, row.owner)
    has_run_out = opened(row).hold_ran_out and not opened(old_row).hold_ran_out
    if (row.owner != tx.user_id or has_run_out) and sentences(was, now, has_run_out) is some(said) {
      Outbox {}.add(edit tx, row.owner, News { customer_id: row.owner, sentence: said.join(".\n") })
    }
  }
}

fn standing(db: State, id: Str, job: Job) -> Standing {
  match (job.stage, loan_of(db, id, job)) {
    (:finished, _) => :ready
    (:collected, _) => :collected
    (:canceled, _) => :canceled
    (:unfinished, :offered(loaner)) =>
      :offered(Hold { loaner: loaner.bike.name, until: db.deadlines.get(id) })
    (:unfinished, :lent(_)) => :riding
    (:unfinished, _) => :on_foot
  }
}

// A mail may replace one that they never got, so it says where both the repair and the loaner
// stand. There's none for what happens at the desk.
fn sentences(was: Standing, now: Standing, has_run_out: Bool) -> List<Text>? {
  more_work = "Sorry, your bike needs more work before you can collect it"
  not_ready = "Your own bike isn't ready yet"
  match (was, now) {
    (_, :collected) => none
    (_, :canceled) => ["Your repair has been canceled"]
    (_, :ready) => ["Your bike is ready to collect"]
    (:ready, :offered(hold)) => [more_work, holding(hold)]
    (:ready, :on_foot) => [more_work, "We aren't holding a loaner for you"]
    (:ready, :riding) => [more_work]
    (_, :offered(hold)) => [holding(hold), not_ready]
    (_, :on_foot) if has_run_out => [
      "Your hold ran out, so we're no longer holding a loaner for you",
      "If you still need one, ask again and you'll get your place in line back",
      not_ready,
    ]
    (:offered(_), :on_foot) => ["We're no longer holding a loaner for you", not_ready]
    else => none
  }
}

fn holding(hold: Hold) -> Text {
  until = deadline.in_words(hold.until else panic("a change leaves each hold with a deadline"))
  "We're holding a loaner for you: {hold.loaner}.\nIt's held until {until}"
}

// Sends the queued mail until the server stops. A customer's mails go one at a time, so that old
// news can't arrive last.
pub fn send_all() {
  one_at_a_time = jobs.Options { max_concurrent_per_owner: 1 }
  Outbox {}.run_calls(database, :one_peer, send, options: one_at_a_time)
}

// If this fails, it's called again later.
fn send(queued: jobs.Job<News>) {
  customer = database.members().get(queued.value.customer_id) else return
  if customer.disabled { return }
  address = smtp.Address.parse_international(customer.name)
    else fail jobs.give_up(error.other("bad address"))

  mailer = mail_settings.mailer()
  message = smtp.Mail {
    sender: smtp.Mailbox { name: "", address: mailer.sender },
    to: [smtp.Mailbox { name: "", address }],
    subject: "News from the bike workshop",
    text: "{queued.value.sentence}.\n\nFollow your repair at {mail_settings.site_url()}\n",
  }

  jobs.require_sent(mail.try_send_smtp(mailer.relay, queued.idempotency_key, message))
}
