// The workshop's spare bikes.
import icons { Icon }
import ../../src/loaners { ListedLoaner }
import ./layout { Shell }
import ./loaner_forms { NewLoanerDialog }

view LoanersScreen() at "/loaners" in Shell {
  live fleet = await Server.loaners.list()
  var is_adding = false

  <title>"Loaners"</title>
  <header>
    <hgroup>
      <h1>"Loaners"</h1>
      <p>"Smallest first. Each customer is offered the first free one that carries their load."</p>
    </hgroup>
    <button class="primary" on.click={@is_adding = true}>
      <Icon name={icons.plus}/>
      "Add a loaner"
    </button>
  </header>
  if @fleet.is_empty() {
    <p class="empty">"There are no loaners yet. Add the bikes that you can lend out."</p>
  }
  <ul class="fleet">
    for listed in @fleet { <LoanerCard listed={listed}/> }
  </ul>
  if @is_adding { <NewLoanerDialog on.close={@is_adding = false}/> }
}

view LoanerCard(listed: ListedLoaner) {
  <li class="card stack">
    <hgroup><h2>{listed.bike.name}</h2><p>{listed.bike.model}</p></hgroup>
    <p class="capacity">"Carries {listed.bike.capacity.in_words()}"</p>
  </li>
}
