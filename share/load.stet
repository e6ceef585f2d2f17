// What someone carries each day, or what a bike can carry.

// The limits are above any cargo bike's, and are there to catch a slip of the finger.
pub type Seats = Int where 0 <= it <= 8, "Enter from 0 to 8 seats."
pub type Kilos = Int where 0 <= it <= 500, "Enter from 0 to 500 kg."

pub data Load { seats: Seats = 0, kilos: Kilos = 0 }

const kilos_per_seat = 25

// Spare kilos don't make up for a missing seat, or spare seats for missing kilos.
pub fn Load.carries(self, need: Load) -> Bool {
  claim result == not (need.seats > @seats or need.kilos > @kilos)

  need.seats <= @seats and need.kilos <= @kilos
}

// Puts seats and kilos on one scale, to say which of two bikes is the smaller.
pub fn Load.bulk(self) -> Int { @seats * kilos_per_seat + @kilos }

pub proof fn a_bike_that_carries_more_is_larger(a: Load, b: Load) {
  claim if a.carries(b) and a != b { a.bulk() > b.bulk() }
}

pub fn Load.is_empty(self) -> Bool { @seats == 0 and @kilos == 0 }

pub fn Load.in_words(self) -> Text {
  if @is_empty() { return "just the rider" }
  seats = @seats.with_noun("child seat", "child seats")
  if @kilos == 0 { return seats }
  if @seats == 0 { "{@kilos} kg" } else { "{seats} and {@kilos} kg" }
}

expect Load { seats: 2, kilos: 40 }.carries(Load { seats: 2, kilos: 40 })
expect not Load { kilos: 500 }.carries(Load { seats: 1 })
expect not Load { seats: 8, kilos: 40 }.carries(Load { kilos: 41 })
expect Load { seats: 2, kilos: 10 }.bulk() == 60
expect Load { seats: 1 }.in_words() == "1 child seat"
expect Load { kilos: 80 }.in_words() == "80 kg"
expect Load { seats: 2, kilos: 15 }.in_words() == "2 child seats and 15 kg"
expect Load {}.in_words() == "just the rider"
