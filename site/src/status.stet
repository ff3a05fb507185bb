// Where a request stands, in a word or two.
import ../../share/project { Status }

pub table status_label(status: Status) -> Str {
  :waiting     => "Waiting"
  :returned    => "Returned"
  :withdrawn   => "Withdrawn"
  :accepted(_) => "Accepted"
  :ended(_, _) => "Ended"
}

pub view StatusBadge(status: Status) {
  <span
    class="badge"
    class.primary={status is :waiting}
    class.success={status is :accepted(_)}
    class.warning={status is :returned}
  >
    {status_label(status)}
  </span>
}

// Marks a project that has an estimate waiting.
pub view EstimateBadge() { <span class="badge warning">"New estimate"</span> }
