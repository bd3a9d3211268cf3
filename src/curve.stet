// A curve as it's saved.
import ../share/factors { Factors }

// A form shows the message that follows each `where`.
pub type CurveName = Text
  where not it.is_blank() and it.char_count() <= 60, "Enter a name of up to 60 characters."

pub type Notes = Text where it.char_count() <= 4_000, "Keep the notes to 4,000 characters."

// What a designer types in.
pub data Details { name: CurveName, factors: Factors, notes: Notes = "" }

pub data Curve { details: Details, author_id: Text }
