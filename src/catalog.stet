// Reading the catalog, which everyone who is signed in shares.
import server/backend { User }
import ../share/listing { Listing, Status }
import ./access { CurveAction }
import ./account
import ./curve { Curve, Details, Happening }
import ./state { State }

// Every verdict rests on this, so it has to pass on each curve once, just as it's saved.
export query list(user: User, db: State) -> List<Listing> {
  spec saved = db.curves.entries()
  claim succeeds and result.size == saved.size
  claim if succeeds {
    every i, (id, curve) in saved { lists_truly(result[i], id, curve) }
  }

  access.curves(db, user).map(((id, curve)) => Listing {
    id,
    name: curve.details.name,
    factors: curve.details.factors,
    status: curve.status(),
    author: account.name_of(db, curve.author_id),
    notes: curve.details.notes,
    checker: curve.check.map(it => account.name_of(db, it.checker_id)),
    is_own_check: access.is_checker(user, curve),
  })
}

spec fn lists_truly(listing: Listing, id: Text, saved: Curve) -> Bool {
  listing.id == id
    and listing.name == saved.details.name
    and listing.factors == saved.details.factors
    and is_status_of(listing.status, saved)
}

spec fn is_status_of(status: Status, saved: Curve) -> Bool {
  match status {
    :checked => saved.check is not none and not saved.is_retired
    :unchecked => saved.check is none and not saved.is_retired
    :retired => saved.is_retired
  }
}

// A curve as someone saw it. The page passes this back with a decision, which is refused if the
// curve has been saved since, even if it was changed and then changed back.
pub data Entry { id: Text, revision: Int, details: Details }

pub fn Entry.new(id: Str, saved: Curve) -> Entry {
  claim result.id == id and result.revision == saved.revision and result.details == saved.details

  Entry { id, revision: saved.revision, details: saved.details }
}

// Whether the curve is still as the user saw it, and she may do `action` to it.
pub spec fn Entry.is_open_to(self, db: State, user: User, action: CurveAction) -> Bool {
  db.curves.row(@id) is some(saved)
    and saved.revision == @revision
    and saved.details == @details
    and access.may(user, saved, action)
}

// Whether the curve has these details and this status.
pub spec fn Entry.stands_as(self, db: State, status: Status) -> Bool {
  db.curves.row(@id) is some(saved) and saved.details == @details and is_status_of(status, saved)
}

pub data SignedCheck { checker: Text, at: Moment }
pub data HistoryLine { person: Text, at: Moment, happening: Happening }

pub data CurvePage {
  entry: Entry,
  author: Text,
  status: Status,
  check: SignedCheck?,
  allowed: List<CurveAction>,
  check_refusal: Text?,  // This says why the reader can't check it.
  history: List<HistoryLine>,
}

export query page(user: User, db: State, id: Text) -> CurvePage {
  claim succeeds == (db.curves.row(id) is not none)
  claim if succeeds and db.curves.row(id) is some(stored) {
    result.entry == Entry(id, stored)
      and is_status_of(result.status, stored)
      and (every action: CurveAction {
        result.allowed.has(action) == access.may(user, stored, action)
      })
  }

  saved = access.curve(db, user, id)
  CurvePage {
    entry: Entry(id, saved),
    author: account.name_of(db, saved.author_id),
    status: saved.status(),
    check: saved.check.map(it => SignedCheck {
      checker: account.name_of(db, it.checker_id),
      at: it.at,
    }),
    allowed: access.allowed(user, saved),
    check_refusal: access.refusal(user, saved, :check).map(reason => Text(reason)),
    history: access.history(db, user, id).map(it => HistoryLine {
      person: account.name_of(db, it.user_id),
      at: it.at,
      happening: it.happening,
    }),
  }
}

// `refusal` says why the reader can't check it.
pub data Waiting { entry: Entry, author: Text, refusal: Text? }

// The curves that await a check, oldest first.
export query waiting(user: User, db: State) -> List<Waiting> {
  spec due = db.curves.entries().filter(((_, it)) => it.check is none and not it.is_retired)
  claim succeeds and result.size == due.size
  claim if succeeds {
    every i, (id, curve) in due {
      result[i].entry == Entry(id, curve)
        and (result[i].refusal is none) == access.may(user, curve, :check)
    }
  }

  unchecked = access.curves(db, user).filter(((_, curve)) => curve.status() is :unchecked)
  unchecked.map(((id, curve)) => Waiting {
    entry: Entry(id, curve),
    author: account.name_of(db, curve.author_id),
    refusal: access.refusal(user, curve, :check).map(reason => Text(reason)),
  })
}

export query count_to_check(user: User, db: State) -> Int {
  access.curves(db, user).count(((_, curve)) => access.refusal(user, curve, :check) is none)
}
