// Moves a hold to a free bike, where that lets someone who is waiting have the first one. The store
// runs `make_room` after each change's offers.
import ./loaner { Bike, Loaner }
import ./offers
import ./state { State }

// The holder could swap the bike that's held for them for the spare one.
data Move { holder: Text, held_id: Text, held: Bike, spare_id: Text, spare: Bike }

// One pass is enough, since nobody in line fits a free bike, and a move never frees one.
pub fn make_room(edit db: State) {
  var moves = possible_moves(db)
  if moves.is_empty() { return }
  for (job_id, need) in offers.waiting_line(db) {
    helpful = moves.filter(it => it.held.capacity.carries(need))
    move = helpful.min_by(it => it.held.capacity.bulk()) else continue
    db.loaners.put(move.spare_id, Loaner { bike: move.spare, whereabouts: :offered(move.holder) })
    db.loaners.put(move.held_id, Loaner { bike: move.held, whereabouts: :offered(job_id) })
    moves = possible_moves(db)
  }
}

// Pairs each hold with the smallest free bike that fits its holder, if there is one.
fn possible_moves(db: State) -> List<Move> {
  free = offers.free_loaners(db)
  var moves = List<Move>()
  for (held_id, held) in db.loaners.all().to_list() {
    holder = held.held_for() else continue
    need = db.need_of(holder) else continue
    fitting = free.filter(it => it.1.bike.capacity.carries(need))
    (spare_id, spare) = fitting.min_by(it => it.1.bike.capacity.bulk()) else continue
    moves.push(Move { holder, held_id, held: held.bike, spare_id, spare: spare.bike })
  }

  moves
}
