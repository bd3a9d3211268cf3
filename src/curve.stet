// A curve as it's saved.
import unicode
import ../share/factors { Factors }
import ../share/listing { Status }

// A form shows the message that follows each `where`.
pub type CurveName = Text
  where not it.is_blank() and it.char_count() <= 60, "Enter a name of up to 60 characters."

// Two names are the same if they differ only in capitals, spacing or invisible characters. Those go
// first, since one may stand between a letter and its accent.
pub fn name_key(name: Str) -> Text {
  var drawn = ""
  for character in name.chars {
    if not draws_nothing(character) { drawn.push_char(character) }
  }

  unicode.name_key(drawn)
}

// Unicode counts the last three as symbols: empty braille, a missing object and a null notehead.
fn draws_nothing(character: Char) -> Bool {
  character.is_space()
    or unicode.is_default_ignorable(character)
    or unicode.category(character) is :control | :format
    or character is '\u{2800}' | '\u{fffc}' | '\u{1d159}'
}

pub type Notes = Text where it.char_count() <= 4_000, "Keep the notes to 4,000 characters."

// What a designer types in.
pub data Details { name: CurveName, factors: Factors, notes: Notes = "" }

pub data Check { checker_id: Text, at: Moment }

// A senior may correct a colleague's factor, so each factor remembers who set it.
pub data Curve {
  details: Details,
  author_id: Text,
  speed_setter_id: Text,
  acceleration_setter_id: Text,
  jerk_setter_id: Text? = none,  // Nobody has set it, in a curve from before there were jerks.
  check: Check? = none,
  is_retired: Bool = false,
  revision: Int = 0,  // This goes up each time that the curve is saved.
}

pub fn Curve.new(details: Details, author_id: Str) -> Curve {
  Curve {
    details,
    author_id,
    speed_setter_id: author_id,
    acceleration_setter_id: author_id,
    jerk_setter_id: author_id,
  }
}

pub fn Curve.status(self) -> Status {
  claim (result is :checked) == (@check is not none and not @is_retired)
  claim (result is :retired) == @is_retired

  if @is_retired { :retired } else if @check is none { :unchecked } else { :checked }
}

// Returns the curve as `editor_id` has rewritten it.
pub fn Curve.edited(self, details: Details, editor_id: Str) -> Curve {
  claim result.details == details
  claim if details.factors == @details.factors {
    result.check == @check
  } else {
    result.check is none
  }

  (before, after) = (@details.factors, details.factors)
  var curve = Curve { ..self, details }
  if after.speed != before.speed { curve.speed_setter_id = editor_id }
  if after.acceleration != before.acceleration { curve.acceleration_setter_id = editor_id }
  if after.jerk != before.jerk { curve.jerk_setter_id = editor_id }
  if after != before { curve.check = none }
  curve
}

pub type Remark = Text
  where not it.is_blank() and it.char_count() <= 1_000, "Write from 1 to 1,000 characters."

pub type Happening =
  | recorded(Factors)
  | edited(before: Details, after: Details)
  | checked(Factors)
  | withdrew_check(Remark)
  | remarked(Remark)
  | retired
  | restored

// One line of a curve's history.
pub data HistoryEntry { user_id: Text, at: Moment, happening: Happening }
