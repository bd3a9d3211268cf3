// The longer tests in `State.rules`. Each is given a curve as it was and as it is now, and one that
// doesn't exist is none. No mutation calls these, so a slip in one place can't hide in both.
import ./curve { Curve, Happening }

// A new curve is all the user's work. After that its author stays, and each factor and the jerk are
// credited to whoever changes them.
pub fn credits_truly(was: Curve?, now: Curve?, user_id: Str) -> Bool {
  after = now else return true
  before = was
    else return after.author_id == user_id
      and after.speed_setter_id == user_id
      and after.acceleration_setter_id == user_id
      and after.jerk_setter_id == user_id

  keeps_speed = after.details.factors.speed == before.details.factors.speed
  keeps_acceleration = after.details.factors.acceleration == before.details.factors.acceleration
  keeps_jerk = after.details.factors.jerk == before.details.factors.jerk
  after.author_id == before.author_id
    and after.speed_setter_id == (if keeps_speed { before.speed_setter_id } else { user_id })
    and after.acceleration_setter_id
      == (if keeps_acceleration { before.acceleration_setter_id } else { user_id })
    and (if keeps_jerk {
      after.jerk_setter_id == before.jerk_setter_id
    } else {
      after.jerk_setter_id == user_id
    })
}

// A new check isn't that of the author, or of whoever set either factor or the jerk.
pub fn is_checked_by_another(was: Curve?, now: Curve?) -> Bool {
  after = now else return true
  check = after.check else return true
  was?.check == after.check
    or (check.checker_id != after.author_id
      and check.checker_id != after.speed_setter_id
      and check.checker_id != after.acceleration_setter_id
      and after.jerk_setter_id != check.checker_id)
}

// A check outlasts a new name or new notes, whoever writes them. A senior withdraws one in a change
// of its own.
pub fn keeps_check(was: Curve?, now: Curve?, is_senior: Bool) -> Bool {
  before = was else return true
  after = now else return true
  before.check is none
    or after.check == before.check
    or after.details.factors != before.details.factors
    or after.is_retired
    or before.is_retired
    or (is_senior and after.details == before.details)
}

pub fn is_later_revision(was: Curve?, now: Curve?) -> Bool {
  before = was else return true
  after = now else return true
  after.revision > before.revision
}

// Whether this is what happened to the curve, with nothing left unsaid.
pub fn tells_truly(happening: Happening, was: Curve?, now: Curve?) -> Bool {
  after = now else return false
  before = was else return happening == :recorded(after.details.factors)
  keeps_details = after.details == before.details
  keeps_place = after.is_retired == before.is_retired
  gains_check = after.check is not none and after.check != before.check
  loses_check = after.check is none and before.check is not none
  match happening {
    :recorded(_) => false
    :edited(from, to) => from == before.details
      and to == after.details
      and not keeps_details
      and keeps_place
      and not gains_check
    :checked(factors) => gains_check and factors == after.details.factors and keeps_details
    :withdrew_check(_) => loses_check and keeps_details and keeps_place
    :remarked(_) => after == before
    :retired => after.is_retired and not keeps_place and keeps_details
    :restored => before.is_retired and not keeps_place and keeps_details
  }
}
