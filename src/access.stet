// Who may see and do what. Queries and mutations get their rows from these functions, and don't
// test the user themselves.
import calls
import server/backend { User }
import server/private_rows
import ../share/listing { Status }
import ./curve { Curve, HistoryEntry }
import ./roles { Role }
import ./saved_job { SavedJob }
import ./state { State }

// ## Curves

// Everyone who is signed in may read every curve. They come with their ids, oldest first.
pub fn curves(db: State, _user: User) -> List<(Text, Curve)> { db.curves.all().to_list() }

pub fn curve(db: State, _user: User, id: Str) -> Curve {
  db.curves.get(id) else fail calls.not_found("There's no such curve in the catalog.")
}

// Everyone who is signed in may read a curve's history too. The newest entry is first.
pub fn history(db: State, _user: User, curve_id: Str) -> List<HistoryEntry> {
  db.history.all().under(curve_id).reversed().values()
}

pub fn is_checker(user: User, saved: Curve) -> Bool { saved.check?.checker_id == user.id }

pub type CurveAction = check | withdraw_check | update | retire | restore

// The rules in NOTES.md. `State.rules` would hold if everything were refused, so this says exactly
// when each action is allowed.
pub spec fn may(user: User, saved: Curve, action: CurveAction) -> Bool {
  is_senior = user.role >= Role.senior.rank()
  may_change = is_senior or user.id == saved.author_id
  match action {
    :check => is_senior
      and user.id != saved.author_id
      and user.id != saved.speed_setter_id
      and user.id != saved.acceleration_setter_id
      and saved.jerk_setter_id != user.id
      and saved.check is none
      and not saved.is_retired
    :withdraw_check => is_senior and saved.check is not none and not saved.is_retired
    :update | :retire => may_change and not saved.is_retired
    :restore => may_change and saved.is_retired
  }
}

// Returns the curve if the user may do `action` to it. Otherwise the page shows why they may not.
pub fn curve_to(db: State, user: User, id: Str, action: CurveAction) -> Curve {
  claim succeeds == (db.curves.row(id) is some(stored) and may(user, stored, action))
  claim if succeeds { db.curves.row(id) == result }

  saved = curve(db, user, id)
  if refusal(user, saved, action) is some(reason) { fail calls.forbidden(reason) }
  saved
}

// The page offers just these, so it never shows a button that the server would refuse.
pub fn allowed(user: User, saved: Curve) -> List<CurveAction> {
  claim every action: CurveAction { result.has(action) == may(user, saved, action) }

  CurveAction.all.filter(action => refusal(user, saved, action) is none)
}

// Returns why the user may not do `action` to this curve, or none if they may.
pub fn refusal(user: User, saved: Curve, action: CurveAction) -> Str? {
  claim (result is none) == may(user, saved, action)

  is_senior = user.role >= Role.senior.rank()
  refusals(action, is_senior, part_played(user, saved), saved.status())
}

// A corrector has set a factor or the jerk of a colleague's entry, as they now stand.
type Part = author | corrector | reader

fn part_played(user: User, saved: Curve) -> Part {
  if user.id == saved.author_id { return :author }
  has_set_factor = user.id == saved.speed_setter_id
    or user.id == saved.acceleration_setter_id
    or saved.jerk_setter_id == user.id
  if has_set_factor { :corrector } else { :reader }
}

const only_seniors = "Only a senior can give or withdraw a check."
const own_entry = "This is your own entry, so another senior has to check it."
const own_factor = "You set one of these factors or the jerk, so another senior has to check them."
const already_checked = "This curve has already been checked."
const not_yours = "Only its author or a senior can change a curve."

// The first row that matches wins.
table refusals(action: CurveAction, is_senior: Bool, part: Part, status: Status) -> Str? {
  :check          | false | _                     | _          => only_seniors
  :check          | true  | :author               | _          => own_entry
  :check          | true  | :corrector            | _          => own_factor
  :check          | true  | :reader               | :checked   => already_checked
  :withdraw_check | false | _                     | _          => only_seniors
  :withdraw_check | true  | _                     | :unchecked => "This curve has no check."
  _               | false | :corrector or :reader | _          => not_yours
  :restore        | _     | _                     | :retired   => none
  :restore        | _     | _                     | _          => "This curve isn't retired."
  _               | _     | _                     | :retired   => "This curve has been retired."
  _               | _     | _                     | _          => none
}

// ## Saved jobs

// The ids of the user's own jobs, newest first.
pub fn job_ids(db: State, user: User) -> List<Text> {
  db.jobs.keys_in(:under(user.id)).reversed().map(((_, id)) => id)
}

// The user's job as a claim sees it, if she has one with this id.
pub spec fn own_job(db: State, user: User, id: Str) -> SavedJob? {
  stored = db.jobs.row((user.id, id)) else return none
  stored.read(private_rows.read_as(user.id))
}

// No query or mutation has another way to look inside a saved job, as a claim in main.stet says.
pub fn job(db: State, user: User, id: Str) -> SavedJob {
  claim before private_rows.read_as(reader_id) { reader_id == user.id }
  claim if succeeds { own_job(db, user, id) == result } else { own_job(db, user, id) is none }

  if db.jobs.get((user.id, id)) is some(stored)
      and stored.read(private_rows.read_as(user.id)) is some(saved) {
    return saved
  }

  fail calls.not_found("You have no such job. It may have been deleted.")
}
