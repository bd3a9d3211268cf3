// Recording curves, and changing them.
import calls { Edit, Seen }
import unicode
import server/backend { Tx, User }
import ./access
import ./catalog { Entry }
import ./curve { Curve, CurveName, Details, Remark }
import ./state { State }

// Returns the new curve's id.
export mutation record(user: User, edit db: State, edit tx: Tx, details: Details) -> Text {
  claim if succeeds {
    db.curves.row(result) is some(added)
      and added.details.factors == details.factors
      and added.status() is :unchecked
  }

  tidy = tidied(details)
  check_name_is_free(db, tidy.name)
  db.add_curve(edit tx, Curve(tidy, user.id))
}

export mutation update(
  user: User,
  edit db: State,
  edit tx: Tx,
  id: Text,
  change: Edit<Details>,
) -> Details {
  claim if succeeds {
    old db.curves.row(id) is some(was) and access.may(user, was, :update)
  }

  claim if succeeds { db.curves.row(id)?.details == result }

  saved = access.curve_to(db, user, id, :update)
  details = tidied(change.over(saved.details))
  if details.name != saved.details.name { check_name_is_free(db, details.name, own_id: id) }

  // Saving the form as it was mustn't make a revision, which would stop a check that's under way.
  if details != saved.details {
    db.save_curve(edit tx, id, saved.edited(details, user.id), :edited(saved.details, details))
  }

  details
}

// The check goes too, or else an author could put back, as checked, what a senior had taken out.
export mutation retire(user: User, edit db: State, edit tx: Tx, seen: Seen<Entry>) {
  claim succeeds == seen.value.is_open_to(old db, user, :retire)
  claim if succeeds { seen.value.stands_as(db, :retired) }
  claim db.curves.differs_only_at(old db.curves, seen.value.id)

  id = seen.value.id
  saved = access.curve_to(db, user, id, :retire)
  seen.check_unchanged(Entry(id, saved))
  db.save_curve(edit tx, id, Curve { ..saved, is_retired: true, check: none }, :retired)
}

export mutation restore(user: User, edit db: State, edit tx: Tx, seen: Seen<Entry>) {
  claim succeeds == seen.value.is_open_to(old db, user, :restore)
  claim if succeeds { seen.value.stands_as(db, :unchecked) }
  claim db.curves.differs_only_at(old db.curves, seen.value.id)

  id = seen.value.id
  saved = access.curve_to(db, user, id, :restore)
  seen.check_unchanged(Entry(id, saved))
  db.save_curve(edit tx, id, Curve { ..saved, is_retired: false, check: none }, :restored)
}

export mutation remark(user: User, edit db: State, edit tx: Tx, id: Text, words: Remark) {
  _ = access.curve(db, user, id)
  db.add_to_history(edit tx, id, :remarked(words))
}

fn check_name_is_free(db: State, name: Str, own_id: Str? = none) {
  if db.curves_named(name).first_where(((id, _)) => own_id != id) is some((_, other)) {
    kind = if other.is_retired { "a retired curve" } else { "a curve" }
    fail calls.invalid("The catalog already has {kind} with that name.", field: "name")
  }
}

// A page draws any run of spaces as one, so that's how a name is saved.
fn tidied(details: Details) -> Details {
  name = CurveName.of(unicode.words(details.name).join(" "))
    else fail calls.invalid("Enter a name.", field: "name")
  Details { ..details, name }
}
