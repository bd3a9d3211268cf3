// Who did what to a curve, newest first.
import extra/diff_view
import extra/prose_diff
import widgets/relative_time { RelativeTime }
import ../../src/catalog { HistoryLine }
import ../../src/curve { Details, Happening }
import ./counts { describe_factors }

pub view History(lines: [HistoryLine]) {
  <ol class="history">
    for i, line in lines key lines.size - i {
      <li class.checked={line.happening is :checked(_)}>
        <p><strong>{line.person}</strong>" {describe(line.happening)}"</p>
        if line.happening is :remarked(words) | :withdrew_check(words) {
          <blockquote class="written">{words}</blockquote>
        }
        if line.happening is :edited(before, after) and before.notes != after.notes {
          <NotesChange before={before.notes} after={after.notes}/>
        }
        <small class="muted"><RelativeTime at={line.at} is_past={true}/></small>
      </li>
    }
  </ol>
}

view NotesChange(before: Str, after: Str) {
  <details>
    <summary>"See the change"</summary>
    <diff_view.Prose before={prose_diff.from_text(before)} after={prose_diff.from_text(after)}/>
  </details>
}

fn describe(happening: Happening) -> Text {
  match happening {
    :recorded(factors) => "recorded it as {describe_factors(factors, with_jerk: true)}"
    :edited(before, after) => describe_edit(before, after)
    :checked(factors) => "checked it as {describe_factors(factors, with_jerk: true)}"
    :withdrew_check(_) => "withdrew the check"
    :remarked(_) => "remarked"
    :retired => "retired it"
    :restored => "restored it"
  }
}

fn describe_edit(before: Details, after: Details) -> Text {
  var changes = List<Text>()
  (was, now) = (before.factors, after.factors)
  (from, to) = (describe_factors(was, with_jerk: false), describe_factors(now, with_jerk: false))
  if to != from { changes.push("changed the factors from {from} to {to}") }

  if now.jerk != was.jerk {
    changes.push("changed the jerk from {was.jerk.label()} to {now.jerk.label()}")
  }

  if after.name != before.name {
    changes.push("renamed it from “{before.name}” to “{after.name}”")
  }

  if after.notes != before.notes { changes.push("changed the notes") }
  changes.join(", and ")
}
