// Reading the catalog, which everyone who is signed in shares.
import fields
import server/backend { User }
import ../share/factors { Factors }
import ./access
import ./account
import ./curve { Details, Happening }
import ./state { State }

pub data Listing { key id: Text, name: Text, factors: Factors, author: Text }

pub Listing is fields.Fields

export query list(user: User, db: State) -> List<Listing> {
  access.curves(db, user).map(((id, curve)) => Listing {
    id,
    name: curve.details.name,
    factors: curve.details.factors,
    author: account.name_of(db, curve.author_id),
  })
}

// A curve as someone saw it. The page passes this back with a decision, which is refused if the
// curve has been saved since, even if it was changed and then changed back.
pub data Entry { id: Text, revision: Int, details: Details }

pub data HistoryLine { person: Text, at: Moment, happening: Happening }

pub data CurvePage { entry: Entry, author: Text, history: List<HistoryLine> }

export query page(user: User, db: State, id: Text) -> CurvePage {
  saved = access.curve(db, user, id)
  CurvePage {
    entry: Entry { id, revision: saved.revision, details: saved.details },
    author: account.name_of(db, saved.author_id),
    history: access.history(db, user, id).map(it => HistoryLine {
      person: account.name_of(db, it.user_id),
      at: it.at,
      happening: it.happening,
    }),
  }
}
