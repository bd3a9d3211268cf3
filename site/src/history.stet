// Who did what to a curve, newest first.
import widgets/relative_time { RelativeTime }
import ../../share/factors { Factors }
import ../../src/catalog { HistoryLine }
import ../../src/curve { Happening }

pub view History(lines: [HistoryLine]) {
  <ol class="history">
    for i, line in lines key lines.size - i {
      <li class.checked={line.happening is :checked(_)}>
        <p><strong>{line.person}</strong>" {describe(line.happening)}"</p>
        if line.happening is :remarked(words) | :withdrew_check(words) {
          <blockquote class="written">{words}</blockquote>
        }
        <small class="muted"><RelativeTime at={line.at} is_past={true}/></small>
      </li>
    }
  </ol>
}

fn describe(happening: Happening) -> Text {
  match happening {
    :recorded(factors) => "recorded it as {both(factors)}"
    :changed_factors(before, after) => "changed the factors from {both(before)} to {both(after)}"
    :renamed(before, after) => "renamed it from “{before}” to “{after}”"
    :changed_notes => "changed the notes"
    :checked(factors) => "checked it as {both(factors)}"
    :withdrew_check(_) => "withdrew the check"
    :remarked(_) => "remarked"
    :retired => "retired it"
    :restored => "restored it"
  }
}

fn both(factors: Factors) -> Text { "{factors.speed} and {factors.acceleration}" }
