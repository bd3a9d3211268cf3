// What each form saves, and where the server has that once it's saved. lost_typing.stet holds the
// two against each other, so a form for a new kind of work adds its case to both types.
import editing { Draft }
import ../../share/listing { Listing }
import ../../src/catalog { CurvePage }
import ../../src/curve { Details }
import ../../src/jobs { MyJob }
import ../../src/saved_job { NamedJob }
import ./job_numbers { job_texts }

pub type Work =
  | curve(Details)
  | job(NamedJob)
  | duplicate(original_id: Text, details: NamedJob)
  | remark(curve_id: Text, words: Text)  // The reason for withdrawing a check is one too.

// Its fields in one spelling, however they were typed.
pub fn Work.texts(self) -> List<Text> {
  match self {
    :curve(details) => curve_texts(Draft.of(details)) + [details.factors.jerk.label()]
    :job(details) => {
      job = Draft.of(details.job)
      job_texts(job) + [Text(job.jerk.text()), details.name]
    }

    // The id tells this from a save of the job's own form, which is on the same screen.
    :duplicate(original_id, details) => Work.job(details).texts() + [original_id]
    :remark(curve_id, words) => [curve_id, words]
  }
}

// What's in each of a curve's fields, as it was typed.
pub fn curve_texts(details: Draft<Details>) -> List<Text> {
  [
    details.name.text(), details.factors.speed.text(), details.factors.acceleration.text(),
    details.factors.jerk.factor.text(), details.notes.text(),
  ]
}

pub type Place =
  | saved(Work)  // The form edits this, so its screen already has it.
  | catalog
  | newest_job
  | duplicate_of(job_id: Text)
  | history(CurvePage)

// The work that's saved there now. Only the list that the place is in need be given.
pub fn Place.contents(self, curves: [Listing] = [], my_jobs: [MyJob] = []) -> List<Work> {
  match self {
    :saved(work) => [work]
    :catalog =>
      curves.map(it => Work.curve(Details { name: it.name, factors: it.factors, notes: it.notes }))
    :newest_job => if my_jobs.first() is some(newest) { [:job(newest.details)] } else { [] }

    // The original doesn't count, though a duplicate that keeps its name reads just the same.
    :duplicate_of(job_id) => if my_jobs.first() is some(newest) and newest.id != job_id {
      [:duplicate(job_id, newest.details)]
    } else {
      []
    }
    :history(page) => page.history.filter_map(it => match it.happening {
      :remarked(words) | :withdrew_check(words) => some(Work.remark(page.entry.id, words))
      else => none
    })
  }
}
