// A curve as the catalog lists it.
import fields
import ./factors { Factors }

pub table Status | label: Str {
  checked        | "Checked"
  unchecked      | "Awaiting check"
  retired        | "Retired"
}

pub data Listing {
  key id: Text,
  name: Text,
  factors: Factors,
  status: Status,
  author: Text = "",
  notes: Text = "",
}

pub Listing is fields.Fields
