// The loaner that's held for a customer or lent to them, as both they and the mechanics see it.
import ../../src/loaner { Bike }
import ./bike_picture { BikePicture }

pub view LoanCard(bike: Bike, title: Str, children: view()) {
  <div class="card row loan with-bike">
    <div class="stack">
      <hgroup><h2>{title}</h2><p>"It carries {bike.capacity.in_words()}."</p></hgroup>
      children()
    </div>
    <BikePicture load={bike.capacity}/>
  </div>
}
