// How figures and statuses are put into words.
import ../../src/job { Status }

pub fn work_time(minutes: Int) -> Text {
  (hours, rest) = (minutes / 60, minutes % 60)
  if hours == 0 { return "{rest} min" }
  if rest == 0 { "{hours} h" } else { "{hours} h {rest} min" }
}

expect [work_time(45), work_time(120), work_time(95)] == ["45 min", "2 h", "1 h 35 min"]

pub table status_label(status: Status) -> Literal {
  :requested      => "Needs an estimate"
  :queued         => "In the queue"
  :awaiting_parts => "Waiting for parts"
  :finished       => "Ready to collect"
  :collected      => "Collected"
  :canceled       => "Canceled"
}

pub view StatusBadge(status: Status) {
  <span
    class="badge"
    class.primary={status is :queued}
    class.warning={status is :requested | :awaiting_parts}
    class.success={status is :finished}
  >
    {status_label(status)}
  </span>
}
