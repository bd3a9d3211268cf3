// A senior's check of a colleague's entry.
import calls { Seen }
import server/backend { Tx, User }
import ./access
import ./catalog { Entry }
import ./curve { Check, Remark }
import ./state { State }

export mutation give(user: User, edit db: State, edit tx: Tx, seen: Seen<Entry>) {
  claim succeeds == seen.value.is_open_to(old db, user, :check)
  claim if succeeds { seen.value.stands_as(db, :checked) }
  claim db.curves.differs_only_at(old db.curves, seen.value.id)

  id = seen.value.id
  var saved = access.curve_to(db, user, id, :check)
  seen.check_unchanged(Entry(id, saved))
  saved.check = Check { checker_id: user.id, at: tx.now }
  db.save_curve(edit tx, id, saved, :checked(saved.details.factors))
}

export mutation withdraw(
  user: User,
  edit db: State,
  edit tx: Tx,
  seen: Seen<Entry>,
  reason: Remark,
) {
  claim succeeds == seen.value.is_open_to(old db, user, :withdraw_check)
  claim if succeeds { seen.value.stands_as(db, :unchecked) }
  claim db.curves.differs_only_at(old db.curves, seen.value.id)

  id = seen.value.id
  var saved = access.curve_to(db, user, id, :withdraw_check)
  seen.check_unchanged(Entry(id, saved))
  saved.check = none
  db.save_curve(edit tx, id, saved, :withdrew_check(reason))
}
