// What a customer sees: their own repair, or the form that asks for one.
import icons { Icon }
import locale
import widgets/dialog
import ../../src/requests { OwnJob, OwnJobs }
import ./request_forms { NewRequestForm, RequestDialog }

pub view MyRepair(own: OwnJobs) {
  <title>"Your repair"</title>
  <div class="my-repair stack">
    if own.open is some(job) {
      <OpenRepair key={job.id} job={job}/>
    } else {
      <hgroup>
        <h1>"Does your bike need fixing?"</h1>
        <p>"Tell us what it carries, and we'll look for a loaner that can do the same job."</p>
      </hgroup>
      <NewRequestForm/>
    }
    if not own.earlier.is_empty() { <EarlierRepairs jobs={own.earlier}/> }
  </div>
}

view OpenRepair(job: OwnJob) {
  <hgroup>
    <h1>"We've got your request"</h1>
    <p>"Bring the bike in, and a mechanic will estimate the work."</p>
  </hgroup>
  <RequestCard job={job}/>
}

view RequestCard(job: OwnJob) {
  var is_editing = false

  fn cancel() {
    question = "Cancel this repair?"
    if await dialog.confirm(
      question,
      accept: "Cancel it",
      decline: "Keep it",
      is_destructive: true,
    ) {
      await Server.requests.cancel(job.id)
    }
  }

  <div class="card stack">
    <h2>{job.request.bike}</h2>
    <p class="written">{job.request.problem}</p>
    <dl class="facts">
      <div><dt>"Carries each day"</dt><dd>{job.request.need.in_words()}</dd></div>
      <div><dt>"Asked for"</dt><dd>{locale.date_time(job.requested_at)}</dd></div>
    </dl>
    if job.status is not :finished {
      <div class="row">
        <button on.click={@is_editing = true}><Icon name={icons.pencil}/>"Change"</button>
        if job.may_cancel {
          <button class="ghost" on.click={await cancel()}>"Cancel the repair"</button>
        }
      </div>
    }
  </div>
  if @is_editing {
    <RequestDialog id={job.id} request={job.request} on.close={@is_editing = false}/>
  }
}

view EarlierRepairs(jobs: List<OwnJob>) {
  <section>
    <h2>"Earlier repairs"</h2>
    <ul class="list earlier">
      for job in jobs {
        <li>
          <div>{job.request.bike} <small>{locale.date_time(job.requested_at)}</small></div>
          <span class="badge">
            if job.status is :canceled { "Canceled" } else { "Collected" }
          </span>
        </li>
      }
    </ul>
  </section>
}
