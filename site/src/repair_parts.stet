// The badges, links and lines that several screens show of a repair.
import ../../src/desk { Step }
import ../../src/job { Status }
import ../../src/promised_day { Timing }
import ../../src/repairs { Repair }
import ./wording { promise_in_words, status_label }

pub fn is_unfinished(status: Status) -> Bool { status is :requested | :queued | :awaiting_parts }

pub view StatusBadge(status: Status) {
  <span
    class="badge"
    class.primary={status is :queued}
    class.warning={status is :requested | :awaiting_parts}
    class.success={status is :finished}
  >
    {status_label(status)}
  </span>
}

pub view TimingBadge(timing: Timing) {
  match timing {
    :on_time => {}
    :due => <span class="badge timing warning">"Due"</span>
    :late => <span class="badge timing danger">"Late"</span>
  }
}

pub view PromisedDay(repair: Repair) {
  if repair.promised is none { return }
  <small class="promise">
    "{promise_in_words(repair.promised)} "<TimingBadge timing={repair.timing}/>
  </small>
}

pub view RepairLink(repair: Repair) {
  <a class="repair-link" href="/repairs/{repair.id}">
    "{repair.customer_name}'s {repair.request.bike}"
  </a>
}

// The field takes any text, such as "ask for Eva", and only a number can be dialed.
pub view PhoneLink(phone: Str) {
  if Href.tel(phone) is some(link) { <a href={link}>{phone}</a> } else { "{phone}" }
}

// A walk-in isn't mailed about a hold or a promise, so a mechanic has to call them.
pub view WalkInPhone(phone: Str) {
  <small class="phone">
    if phone.is_blank() {
      "They get no mail, and gave no number"
    } else {
      "They get no mail, so call "
      <PhoneLink phone={phone}/>
    }
  </small>
}

// Says what would become of this repair's loaner, if it has one.
pub view LoanerOutlook(step: Step) {
  loaner = step.frees else return

  <small class="outlook" class.success={step.helps is not none}>
    match step.helps {
      some(helped) => "Frees {loaner.name} for {helped.customer_name}"
      none => "Frees {loaner.name}, with nobody left in line for it"
    }
  </small>
}
