// The buttons that put a repair on a mechanic's stand, and take it off again.
import calls
import icons { Icon }
import widgets/dialog { Dialog }
import ../../src/repairs { OnStand, Repair }
import ../../src/stands { Placement }
import ./layout { Field }
import ./wording { stand_in_words }

pub view StartButton(repair: Repair, ...button) {
  <button
    aria-label="Start: {repair.customer_name}"
    on.click={await Server.stands.start(repair.id)}
    ...
  >
    <Icon name={icons.wrench}/>
    "Start"
  </button>
}

pub view PutDownButton(repair: Repair, stand: OnStand, ...button) {
  var is_open = false
  live decision = calls.deciding_on(Placement { id: repair.id, mechanic_id: stand.mechanic_id })

  <button aria-label="Put down: {repair.customer_name}" on.click={@is_open = true} ...>
    "Put down"
  </button>
  if @is_open {
    <Dialog aria-label="Putting it down" on.close={@is_open = false}>
      <form
        on.submit={
          await Server.stands.put_down(@decision.seen, form)
          @is_open = false
        }
      >
        <hgroup>
          <h2>"{repair.customer_name}'s {repair.request.bike}"</h2>
          <p>{stand_in_words(stand)}</p>
        </hgroup>
        <Field label="Minutes of work left" name="minutes" type="number" required autofocus/>
        <footer>
          <button type="button" on.click={@is_open = false}>"Cancel"</button>
          <button class="primary">"Put it down"</button>
        </footer>
      </form>
    </Dialog>
  }
}
