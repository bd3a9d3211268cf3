// A curve as the catalog lists it.
import fields
import ./factors { Factors }

pub table Status | label: Str {
  checked        | "Checked"
  unchecked      | "Awaiting check"
  retired        | "Retired"
}

pub data Listing {
  key id: Text,
  name: Text,
  factors: Factors,
  status: Status,
  author: Text = "",
  notes: Text = "",
  checker: Text? = none,
  is_own_check: Bool = false,  // Whether the reader is that checker.
}

pub Listing is fields.Fields
