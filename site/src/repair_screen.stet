// One repair, as a mechanic sees it, and the form that books one at the desk.
import editing { Draft }
import router
import ../../src/job { Request }
import ../../src/loaners
import ../../src/repairs { Repair }
import ./layout { Field, Shell }
import ./loan_panel { LoanPanel }
import ./promise_card { PromiseCard }
import ./repair_buttons { EstimateButton, FinishButton, HandBackButton }
import ./repair_parts { StatusBadge, is_unfinished }
import ./request_card { RequestCard }
import ./request_forms { RequestFields }
import ./stand_buttons { PutDownButton, StartButton }
import ./wording { stand_in_words, work_time }

view RepairScreen(id: Text) at "/repairs/{id}" in Shell {
  live repair = await Server.repairs.one(id)
  live fleet = await Server.loaners.list()
  live may_change = is_unfinished(@repair.status)

  <title>"{@repair.customer_name}'s repair"</title>
  <div class="row">
    <h1>{@repair.customer_name}</h1>
    if @repair.stand is none {
      <StatusBadge status={@repair.status}/>
    } else {
      <span class="badge primary">"On a stand"</span>
    }
  </div>
  <div class="columns">
    <div class="stack">
      <RequestCard
        id={id}
        request={@repair.request}
        requested_at={@repair.requested_at}
        may_change={@may_change}
        may_cancel={@may_change}
      />
      <WorkCard repair={@repair}/>
    </div>
    <div class="stack">
      <PromiseCard key={id} repair={@repair}/>
      <LoanPanel repair={@repair} fleet={@fleet}/>
    </div>
  </div>
}

view WorkCard(repair: Repair) {
  <div class="card stack">
    if repair.estimate is some(estimate) {
      <h2>"{work_time(estimate.minutes)} of work"</h2>
      if not estimate.note.is_blank() { <p class="written">{estimate.note}</p> }
    } else {
      <h2>"No estimate"</h2>
    }
    if repair.stand is some(stand) { <p class="stand">{stand_in_words(stand)}</p> }
    match repair.status {
      :requested => <div class="row">
        <EstimateButton repair={repair} class="primary"/>
        <FinishButton repair={repair}/>
      </div>
      :queued | :awaiting_parts => <div class="row">
        <FinishButton repair={repair} class="primary"/>
        if repair.stand is some(stand) {
          <PutDownButton repair={repair} stand={stand}/>
        } else if repair.status is :queued {
          <StartButton repair={repair}/>
        }
        <EstimateButton repair={repair}/>
      </div>
      :finished => <div class="row">
        <HandBackButton repair={repair} class="primary"/>
        <button on.click={await Server.repairs.reopen(repair.id)}>"It isn't finished"</button>
      </div>
      :collected | :canceled => <p class="muted">"This repair is closed."</p>
    }
  </div>
}

view BookingScreen() at "/book" in Shell {
  var draft = Draft<Request>.blank()

  <title>"Book a repair"</title>
  <hgroup>
    <h1>"Book a repair"</h1>
    <p>"This is for someone at the desk. They get a place in line, but can't follow it online."</p>
  </hgroup>
  <form
    class="card short-form"
    edits={edit @draft}
    key={1}
    on.submit={
      id = await Server.repairs.book(form)
      form.reset()
      router.push("/repairs/{id}")
    }
  >
    <Field label="Customer's name" name="customer_name" required autocomplete="off" autofocus/>
    <RequestFields request={edit @draft}/>
    <footer><button class="primary">"Book it"</button></footer>
  </form>
}
