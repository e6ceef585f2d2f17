// What a mechanic sees first.
import icons { Icon }
import ../../src/desk { Desk }
import ./desk_lists { ReadyList, StrandedList, UnrankedList }
import ./move_day { MoveDayButton }
import ./ranked_repairs { RankedRepairs }
import ./started_repairs { StartedRepairs }
import ./walk_ins_to_call { WalkInsToCall }
import ./wording { work_time }

pub view DeskScreen() {
  live overview = Server.desk.overview()

  <title>"The desk"</title>
  <header>
    <h1>"The desk"</h1>
    <div class="row">
      <MoveDayButton/>
      <a class="button" href="/book"><Icon name={icons.plus}/>"Book a repair"</a>
    </div>
  </header>
  if @overview is some(loaded) {
    <Overview overview={loaded}/>
  } else if @overview.failure is some(error) {
    <p class="alert danger">{error.message}</p>
  } else {
    <div class="skeleton" aria-busy="true"></div>
  }
}

view Overview(overview: Desk) {
  live to_estimate = overview.unranked.count(it => it.status is :requested)
  live minutes = overview.started.sum(it => it.minutes) + overview.ranked.sum(it => it.minutes)

  <WalkInsToCall/>
  <dl class="stats">
    <div><dt>"Stranded"</dt><dd>{overview.stranded.size.with_noun("person", "people")}</dd></div>
    <div><dt>"Loaners free"</dt><dd>"{overview.free_loaners} of {overview.all_loaners}"</dd></div>
    <div><dt>"Work in the queue"</dt><dd>{work_time(@minutes)}</dd></div>
    <div>
      <dt>
        if @to_estimate > 0 { <a href="#unranked">"To estimate"</a> } else { "To estimate" }
      </dt>
      <dd>{@to_estimate.with_noun("bike", "bikes")}</dd>
    </div>
    <div>
      <dt>"Late"</dt>
      <dd class.danger={overview.late > 0}>{overview.late.with_noun("repair", "repairs")}</dd>
    </div>
  </dl>
  if overview.all_loaners == 0 {
    <p class="alert">
      <span>"There's nothing to lend yet. " <a href="/loaners">"Add your spare bikes."</a></span>
    </p>
  }
  <div class="desk">
    <div class="stack">
      <StartedRepairs steps={overview.started} own_id={overview.own_id}/>
      <RankedRepairs steps={overview.ranked}/>
      <UnrankedList unranked={overview.unranked}/>
    </div>
    <div class="stack">
      <StrandedList stranded={overview.stranded}/>
      <ReadyList steps={overview.ready}/>
    </div>
  </div>
}
