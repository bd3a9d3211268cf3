// A job as it's saved.
import ../share/choice { Choice }
import ../share/job { Job }

pub type JobName = Text
  where not it.is_blank() and it.char_count() <= 80, "Enter a name of up to 80 characters."

// What a designer types in.
pub data NamedJob { name: JobName, job: Job }

pub data SavedJob { details: NamedJob, choice: Choice? = none }
