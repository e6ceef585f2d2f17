// The dialogs that describe a loaner.
import editing { Draft }
import widgets/dialog { Dialog }
import ../../src/loaner { Bike }
import ../../src/loaners
import ./layout { Field }
import ./load_fields { LoadFields }

pub view NewLoanerDialog(on.close) {
  var draft = Draft<Bike>.blank()

  <Dialog aria-label="New loaner" on.close={on.close()}>
    <form
      edits={edit @draft}
      key={1}
      on.submit={
        _ = await Server.loaners.add(form)
        form.reset()
        on.close()
      }
    >
      <h2>"New loaner"</h2>
      <BikeFields bike={edit @draft}/>
      <footer>
        <button type="button" on.click={on.close()}>"Cancel"</button>
        <button class="primary">"Add"</button>
      </footer>
    </form>
  </Dialog>
}

pub view LoanerDialog(id: Text, bike: Bike, on.close) {
  var draft = Draft.of(bike)

  <Dialog aria-label="The loaner" on.close={on.close()}>
    <form
      edits={edit @draft}
      key={id}
      on.submit={
        await Server.loaners.change(id, form)
        on.close()
      }
    >
      <h2>"Edit {bike.name}"</h2>
      <BikeFields bike={edit @draft}/>
      <footer>
        <button type="button" on.click={on.close()}>"Cancel"</button>
        <button class="primary">"Save"</button>
      </footer>
    </form>
  </Dialog>
}

view BikeFields(edit bike: Draft<Bike>) {
  <Field label="Name" value={edit @bike.name} required autofocus/>
  <Field label="Model" value={edit @bike.model}/>
  <LoadFields load={edit @bike.capacity}/>
  <small class="muted">"Give the freight that it can take with all of its seats filled."</small>
}
