// The fields for what someone carries, or what a loaner can. The picture follows what's typed.
import editing { Draft }
import ../../share/load { Load }
import ./bike_picture { BikePicture }
import ./layout { Field }

pub view LoadFields(edit load: Draft<Load>) {
  <div class="load-fields">
    <Field label="Child seats" type="number" value={edit @load.seats}/>
    <Field label="Freight in kg" type="number" value={edit @load.kilos}/>
    <BikePicture
      load={Load { seats: @load.seats.value() else 0, kilos: @load.kilos.value() else 0 }}
    />
  </div>
}
