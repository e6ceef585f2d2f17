// How figures and statuses are put into words.
import locale
import time { Date }
import ../../share/workshop
import ../../src/desk { Step }
import ../../src/job { Status }
import ../../src/promised_day { Timing }
import ../../src/repairs { OnStand, Repair }

pub fn work_time(minutes: Int) -> Text {
  (hours, rest) = (minutes / 60, minutes % 60)
  if hours == 0 { return "{rest} min" }
  if rest == 0 { "{hours} h" } else { "{hours} h {rest} min" }
}

expect [work_time(45), work_time(120), work_time(95)] == ["45 min", "2 h", "1 h 35 min"]

// As in "Tuesday 12 January at 18:00", which is how the mail has it.
pub fn time_in_words(when: Moment) -> Text {
  day = locale.local_date(when, zone: workshop.time_zone) else panic("the zone is known")
  clock = locale.moment_time(when, zone: workshop.time_zone)
  "{day_in_words(day)} at {clock}"
}

pub fn day_in_words(day: Date) -> Text {
  "{locale.weekday_name(day.weekday())} {day.day} {locale.month_name(day.month)}"
}

pub fn promise_in_words(promised: Date?) -> Text {
  if promised is some(day) { "Promised for {day_in_words(day)}" } else { "No day is promised" }
}

pub fn stand_in_words(stand: OnStand) -> Text {
  "On {stand.mechanic_name}'s stand since {time_in_words(stand.since)}"
}

pub table status_label(status: Status) -> Literal {
  :requested      => "Needs an estimate"
  :queued         => "In the queue"
  :awaiting_parts => "Waiting for parts"
  :finished       => "Ready to collect"
  :collected      => "Collected"
  :canceled       => "Canceled"
}

pub view StatusBadge(status: Status) {
  <span
    class="badge"
    class.primary={status is :queued}
    class.warning={status is :requested | :awaiting_parts}
    class.success={status is :finished}
  >
    {status_label(status)}
  </span>
}

pub view TimingBadge(timing: Timing) {
  match timing {
    :on_time => {}
    :due => <span class="badge timing warning">"Due"</span>
    :late => <span class="badge timing danger">"Late"</span>
  }
}

pub view PromisedDay(repair: Repair) {
  if repair.promised is none { return }
  <small class="promise">
    "{promise_in_words(repair.promised)} "<TimingBadge timing={repair.timing}/>
  </small>
}

pub view RepairLink(repair: Repair) {
  <a class="repair-link" href="/repairs/{repair.id}">
    "{repair.customer_name}'s {repair.request.bike}"
  </a>
}

// The field takes any text, such as "ask for Eva", and only a number can be dialed.
pub view PhoneLink(phone: Str) {
  if Href.tel(phone) is some(link) { <a href={link}>{phone}</a> } else { "{phone}" }
}

// A walk-in isn't mailed about a hold or a promise, so a mechanic has to call them.
pub view WalkInPhone(phone: Str) {
  <small class="phone">
    if phone.is_blank() {
      "They get no mail, and gave no number"
    } else {
      "They get no mail, so call "
      <PhoneLink phone={phone}/>
    }
  </small>
}

// Says what would become of this repair's loaner, if it has one.
pub fn loaner_outlook(step: Step) -> Text? {
  loaner = try step.frees
  match step.helps {
    some(helped) => "Frees {loaner.name} for {helped.customer_name}"
    none => "Frees {loaner.name}, with nobody left in line for it"
  }
}
