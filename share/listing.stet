// A curve as the catalog lists it.
import fields
import ./factors { Factors }

pub table Status | label: Str {
  checked        | "Checked"
  unchecked      | "Awaiting check"
  retired        | "Retired"
}

pub data Listing {
  key id: Text,
  name: Text,
  factors: Factors,
  status: Status,
  author: Text = "",
  notes: Text = "",

  // These two are for To check. When a curve there is checked, its card stays and names the
  // checker, unless that's the reader. Only the server can tell, since she may have used another
  // tab, and two people may share a name.
  checker: Text? = none,
  is_own_check: Bool = false,
}

pub Listing is fields.Fields
