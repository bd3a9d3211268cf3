// Reading the catalog, which everyone who is signed in shares.
import fields
import server/backend { User }
import ../share/factors { Factors }
import ./access
import ./account
import ./state { State }

pub data Listing { key id: Text, name: Text, factors: Factors, author: Text }

pub Listing is fields.Fields

export query list(user: User, db: State) -> List<Listing> {
  access.curves(db, user).map(((id, curve)) => Listing {
    id,
    name: curve.details.name,
    factors: curve.details.factors,
    author: account.name_of(db, curve.author_id),
  })
}
