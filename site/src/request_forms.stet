// Asking for a repair, and changing what was asked for. Customers and mechanics both use these.
import editing { Draft }
import widgets/dialog { Dialog }
import ../../src/job { Request }
import ../../src/requests
import ./layout { Field }
import ./load_fields { LoadFields }

pub view NewRequestForm() {
  var draft = Draft<Request>.blank()

  <form
    class="card"
    edits={edit @draft}
    key={1}
    on.submit={
      _ = await Server.requests.add(form)
      form.reset()
    }
  >
    <RequestFields request={edit @draft}/>
    <footer><button class="primary">"Ask for a repair"</button></footer>
  </form>
}

pub view RequestDialog(id: Text, request: Request, on.close) {
  var draft = Draft.of(request)

  <Dialog aria-label="The request" on.close={on.close()}>
    <form
      edits={edit @draft}
      key={id}
      on.submit={
        await Server.requests.change(id, form)
        on.close()
      }
    >
      <h2>"Change the request"</h2>
      <RequestFields request={edit @draft}/>
      <footer>
        <button type="button" on.click={on.close()}>"Cancel"</button>
        <button class="primary">"Save"</button>
      </footer>
    </form>
  </Dialog>
}

pub view RequestFields(edit request: Draft<Request>) {
  <div class="pair">
    <Field label="Bike" value={edit @request.bike} placeholder="Black Christiania" required/>
    <Field label="Phone (optional)" type="tel" value={edit @request.phone}/>
  </div>
  <div>
    <label>"What's wrong?" <textarea value={edit @request.problem} required></textarea></label>
  </div>
  <fieldset>
    <legend>"What does it carry each day?"</legend>
    <LoadFields load={edit @request.need}/>
  </fieldset>
  <label>
    <input type="checkbox" checked={edit @request.wants_loaner}/>
    "A loaner is needed until it's fixed"
  </label>
}
