// The workshop's spare bikes.
import icons { Icon }
import widgets/dialog
import ../../src/loaners { ListedLoaner }
import ./bike_picture { BikePicture }
import ./layout { Shell }
import ./loaner_forms { LoanerDialog, NewLoanerDialog }

view LoanersScreen() at "/loaners" in Shell {
  live fleet = await Server.loaners.list()
  var is_adding = false

  <title>"Loaners"</title>
  <header>
    <hgroup>
      <h1>"Loaners"</h1>
      <p>"Smallest first. Each customer is offered the first free one that carries their load."</p>
    </hgroup>
    <button class="primary" on.click={@is_adding = true}>
      <Icon name={icons.plus}/>
      "Add a loaner"
    </button>
  </header>
  if @fleet.is_empty() {
    <p class="empty">"There are no loaners yet. Add the bikes that you can lend out."</p>
  }
  <ul class="fleet">
    for listed in @fleet { <FleetCard listed={listed}/> }
  </ul>
  if @is_adding { <NewLoanerDialog on.close={@is_adding = false}/> }
}

view FleetCard(listed: ListedLoaner) {
  <li class="card stack" class.parked={listed.whereabouts is :out_of_service}>
    <div class="picture"><BikePicture load={listed.bike.capacity}/></div>
    <hgroup><h2>{listed.bike.name}</h2><p>{listed.bike.model}</p></hgroup>
    <p class="capacity">"Carries {listed.bike.capacity.in_words()}"</p>
    <Whereabouts listed={listed}/>
    <LoanerButtons listed={listed}/>
  </li>
}

view Whereabouts(listed: ListedLoaner) {
  if listed.rider is some(rider) {
    is_lent = listed.whereabouts is :lent(_)
    <p class="status" class.primary={is_lent} class.warning={not is_lent}>
      <span>
        if is_lent { "Out with " } else { "Held for " }
        <a href="/repairs/{rider.job_id}">{rider.name}</a>
      </span>
    </p>
  } else if listed.whereabouts is :free {
    <p class="status success">"Free"</p>
  } else {
    <p class="status">"Out of service"</p>
  }
}

view LoanerButtons(listed: ListedLoaner) {
  live name = listed.bike.name
  var is_editing = false

  fn remove() {
    if await dialog.confirm("Remove {@name} for good?", accept: "Remove it", is_destructive: true) {
      await Server.loaners.remove(listed.id)
    }
  }

  <div class="row buttons">
    <button class="small" aria-label="Edit: {@name}" on.click={@is_editing = true}>"Edit"</button>
    if listed.whereabouts is :out_of_service {
      <button
        class="small"
        aria-label="Put in service: {@name}"
        on.click={await Server.loaners.put_in_service(listed.id)}
      >
        "Put in service"
      </button>
      <button class="small ghost" aria-label="Remove: {@name}" on.click={await remove()}>
        "Remove"
      </button>
    } else if listed.whereabouts is not :lent(_) {
      <button
        class="small ghost"
        aria-label="Take out of service: {@name}"
        on.click={await Server.loaners.take_out_of_service(listed.id)}
      >
        "Take out of service"
      </button>
    }
  </div>
  if @is_editing {
    <LoanerDialog id={listed.id} bike={listed.bike} on.close={@is_editing = false}/>
  }
}
