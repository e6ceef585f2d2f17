// Every repair that the workshop has had, a page at a time.
import fields
import text_search
import extra/data_table { Query, ServerPage }
import extra/text_order
import server/backend { Staff, User }
import ./access
import ./job { Job, Status }
import ./state { State }

pub data Entry {
  id: Text,
  customer: Text,
  bike: Text,
  problem: Text,
  status: Status,
  requested_at: Moment,
}

pub Entry is fields.Fields

export query search(staff: Staff, db: State, query: Query) -> ServerPage<Entry> {
  user = User.of_staff(staff)
  (words, statuses) = (query.search_words(), query.filter_values("status"))
  var found = db.jobs.all().keys().map(id => to_entry(id, access.job(db, user, id)))
  found.retain(entry => statuses.is_empty() or statuses.has(entry.status.name))
  found.retain(entry => words.all(word => mentions(entry, word)))

  order = query.order("-requested_at")
  match order.field {
    "customer" => text_order.sort_by(edit found, entry => entry.customer)
    "bike" => text_order.sort_by(edit found, entry => entry.bike)
    "status" => found.sort_by(entry => Int(entry.status))
    else => found.sort_by(entry => entry.requested_at)
  }

  if order.is_descending { found.reverse() }
  query.page_of(found)
}

fn to_entry(id: Str, job: Job) -> Entry {
  Entry {
    id,
    customer: job.customer_name,
    bike: job.request.bike,
    problem: job.request.problem,
    status: job.status(),
    requested_at: job.requested_at,
  }
}

fn mentions(entry: Entry, word: Str) -> Bool {
  text_search.contains("{entry.customer} {entry.bike} {entry.problem}", word)
}
