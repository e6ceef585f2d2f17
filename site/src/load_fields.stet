// The fields for what someone carries, or what a loaner can.
import editing { Draft }
import ../../share/load { Load }
import ./layout { Field }

pub view LoadFields(edit load: Draft<Load>) {
  <div class="pair">
    <Field label="Child seats" type="number" value={edit @load.seats}/>
    <Field label="Freight in kg" type="number" value={edit @load.kilos}/>
  </div>
}
