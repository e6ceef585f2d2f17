// What a customer sees: their own repair, or the form that asks for one.
import locale
import ../../src/requests { OwnJob, OwnJobs }
import ./my_loaner { MyLoaner }
import ./repair_parts { StatusBadge }
import ./request_card { RequestCard }
import ./request_forms { NewRequestForm }
import ./wording { day_in_words, work_time }

pub view MyRepair(own: OwnJobs) {
  <title>"Your repair"</title>
  <div class="my-repair stack">
    if own.open is some(job) {
      <OpenRepair key={job.id} job={job}/>
    } else {
      <hgroup>
        <h1>"Does your bike need fixing?"</h1>
        <p>"Tell us what it carries, and we'll look for a loaner that can do the same job."</p>
      </hgroup>
      <NewRequestForm/>
    }
    if not own.earlier.is_empty() { <EarlierRepairs jobs={own.earlier}/> }
  </div>
}

view OpenRepair(job: OwnJob) {
  <Headline job={job}/>
  <ol class="steps" aria-label="Progress">
    <li class="reached">"Asked for"</li>
    <li class.reached={job.status is not :requested}>"Estimated"</li>
    <li class.reached={job.status is :finished}>"Ready"</li>
  </ol>
  if job.promised is some(day) {
    <p class="alert promise" class.warning={job.is_late}>
      if job.is_late {
        "We're sorry. We promised your bike for {day_in_words(day)}, and it isn't ready yet."
      } else if job.status is :finished {
        "We promised your bike for {day_in_words(day)}."
      } else {
        "We've promised your bike for {day_in_words(day)}."
      }
    </p>
  }
  <MyLoaner job={job}/>
  if job.estimate is some(estimate) and not estimate.note.is_blank() {
    <div class="card stack"><h2>"From the mechanic"</h2><p class="written">{estimate.note}</p></div>
  }
  <RequestCard
    id={job.id}
    request={job.request}
    requested_at={job.requested_at}
    may_change={job.status is not :finished}
    may_cancel={job.may_cancel}
  />
}

view Headline(job: OwnJob) {
  <hgroup>
    if job.status is :finished {
      <h1>"Your bike is ready"</h1>
      <p>"Come and collect it."</p>
    } else if job.estimate is some(estimate) {
      <h1>
        if job.is_started {
          "We're working on your bike"
        } else if estimate.awaits_parts {
          "We're waiting for parts"
        } else {
          "Your bike is in the queue"
        }
      </h1>
      <p>"It needs about {work_time(estimate.minutes)} of work."</p>
    } else {
      <h1>"We've got your request"</h1>
      <p>"Bring the bike in, and a mechanic will estimate the work."</p>
    }
  </hgroup>
}

view EarlierRepairs(jobs: List<OwnJob>) {
  <section>
    <h2>"Earlier repairs"</h2>
    <ul class="list earlier">
      for job in jobs {
        <li>
          <div>{job.request.bike} <small>{locale.date_time(job.requested_at)}</small></div>
          <StatusBadge status={job.status}/>
        </li>
      }
    </ul>
  </section>
}
