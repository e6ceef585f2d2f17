// What a customer asked for, as both they and the mechanics see it.
import icons { Icon }
import locale
import ../../src/job { Request }
import ./repair_buttons { CancelButton }
import ./repair_parts { PhoneLink }
import ./request_forms { RequestDialog }

pub view RequestCard(
  id: Text,
  request: Request,
  requested_at: Moment,
  may_change: Bool,
  may_cancel: Bool,
) {
  var is_editing = false

  <div class="card stack">
    <h2>{request.bike}</h2>
    <p class="written">{request.problem}</p>
    <dl class="facts">
      <div><dt>"Carries each day"</dt><dd>{request.need.in_words()}</dd></div>
      <div><dt>"Asked for"</dt><dd>{locale.date_time(requested_at)}</dd></div>
      if not request.phone.is_blank() {
        <div>
          <dt>"Phone"</dt>
          <dd><PhoneLink phone={request.phone}/></dd>
        </div>
      }
    </dl>
    if may_change {
      <div class="row">
        <button on.click={@is_editing = true}><Icon name={icons.pencil}/>"Change"</button>
        if may_cancel { <CancelButton id={id}/> }
      </div>
    }
  </div>
  if @is_editing {
    <RequestDialog id={id} request={request} on.close={@is_editing = false}/>
  }
}
