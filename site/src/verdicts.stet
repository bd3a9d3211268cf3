// The words for each verdict.
import ../../share/comparison { Verdict }

// A verdict without its details. A table sorts them in this order.
pub table Kind      | label: Literal {
  worth_considering | "Worth considering"
  awaiting_check    | "Awaiting check"
  beaten            | "Beaten"
  not_smooth        | "Not smooth enough"
  over_limit        | "Over a limit"
}

pub table kind_of(verdict: Verdict) -> Kind {
  :worth_considering => :worth_considering
  :awaiting_check    => :awaiting_check
  :beaten(_)         => :beaten
  :not_smooth(_)     => :not_smooth
  :over_limit(_)     => :over_limit
}

pub fn explain(verdict: Verdict) -> Text {
  match verdict {
    :worth_considering => "No checked curve beats it"
    :awaiting_check => "Unbeaten, but not checked yet"
    :beaten(rival) => "Beaten by {rival.name}"
    :not_smooth(:infinite) => "Its jerk is infinite"
    :not_smooth(:not_stated) => "Its jerk isn't stated"
    :not_smooth(:over_limit) => "Over the jerk limit"
    :over_limit(:speed) => "Over the speed limit"
    :over_limit(:acceleration) => "Over the acceleration limit"
    :over_limit(:both) => "Over both limits"
  }
}

pub view VerdictBadge(kind: Kind) {
  <span
    class="badge"
    class.primary={kind is :worth_considering}
    class.warning={kind is :awaiting_check}
    class.danger={kind is :not_smooth | :over_limit}
  >
    {kind.label}
  </span>
}
