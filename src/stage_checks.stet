// Refuses a call, whether a customer's or a mechanic's, if its repair is at the wrong stage.
import calls
import ./job { Job }

pub fn check_unfinished(job: Job) {
  check_open(job)
  if job.stage is :finished { fail calls.invalid("That repair has already been finished.") }
}

pub fn check_finished(job: Job) {
  check_open(job)
  if job.stage is :unfinished { fail calls.invalid("That repair isn't finished.") }
}

fn check_open(job: Job) {
  if job.stage is :collected { fail calls.invalid("That bike has already been collected.") }
  if job.stage is :canceled { fail calls.invalid("That repair has been canceled.") }
}
