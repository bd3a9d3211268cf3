// Keeps Compare's form on the device as it was typed, until she signs out. Each tab has its own
// job, and a new tab begins with the latest, so closing one loses nothing.
import editing { Draft }
import json
import page { StorageArea }
import ../../share/job { CamTurn, Job }
import ./job_numbers { JobNumber, Spelling }

type JerkChoice = any | finite | limit

data KeptJob { is_by_cam: Bool, jerk: JerkChoice, numbers: Map<JobNumber, Spelling> }

const storage_key = "compare"
const areas: [StorageArea] = [:session, :local]

pub fn keep(job: Draft<Job>) {
  earlier = stored()
  text = encode(KeptJob {
    is_by_cam: job.timing.cam.is_on(),
    jerk: JerkChoice.from_name(job.jerk.text()) else panic("AllowedJerk has the same cases"),
    numbers: Map.of(JobNumber.all, it => (it, spelling_to_keep(it, job, earlier))),
  })

  // If there's no room, an older job mustn't stay in this one's place.
  for area in areas {
    if not Storage.set(area, storage_key, text) { _ = Storage.set(area, storage_key, none) }
  }
}

// A number that's switched off can't be read, but can't be changed either, so it stays as it's
// kept.
fn spelling_to_keep(number: JobNumber, job: Draft<Job>, earlier: KeptJob?) -> Spelling {
  now = number.read(job)
  was = earlier?.numbers.get(number) else return now
  if number.is_switched_off(job) and was.shown == now.shown { was } else { now }
}

pub fn restored() -> Draft<Job>? {
  kept = try stored()
  var job = draft_with_cases(kept.is_by_cam, kept.jerk)
  for number, spelling in kept.numbers { number.write(edit job, spelling) }
  job
}

// Code can only choose a draft's case by giving it a value, so these numbers have to be replaced.
fn draft_with_cases(is_by_cam: Bool, jerk: JerkChoice) -> Draft<Job> {
  var job = Draft<Job>.blank()
  job.timing.set(if is_by_cam { :cam(CamTurn { angle: 1, speed: 1 }) } else { :time(1) })
  job.jerk.set(match jerk {
    :any => :any
    :finite => :finite
    :limit => :limit(1)
  })

  job
}

// ## As it's stored

fn encode(kept: KeptJob) -> Text {
  var object = json.object().bool("is_by_cam", kept.is_by_cam).text("jerk", kept.jerk.name)
  for number, spelling in kept.numbers { object = object.put(number.name, spelling) }
  object.finish()
}

fn stored() -> KeptJob? {
  texts = areas.filter_map(area => Storage.get(area, storage_key))
  decode(try texts.first()) catch _ { none }
}

fn decode(text: Str) -> KeptJob {
  doc = json.parse(text)
  KeptJob {
    is_by_cam: doc.at("is_by_cam").bool(),
    jerk: decode_jerk(doc.at("jerk")),
    numbers: Map.of(JobNumber.all, it => (it, decode_number(doc.at(it.name)))),
  }
}

// A job from before there were jerks has none, and one from just after has its limit in an object.
fn decode_jerk(node: json.Node) -> JerkChoice {
  if not node.has_value() { return :any }
  if node.at("limit").has_value() { return :limit }
  node.parse_text(name => JerkChoice.from_name(name))
}

// Those first jobs have no jerk limit either.
fn decode_number(node: json.Node) -> Spelling {
  if node.has_value() { node.decode<Spelling>() } else { Spelling {} }
}
