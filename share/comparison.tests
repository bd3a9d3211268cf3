import ./factors { AccelerationFactor, Jerk, SpeedFactor }
import ./job { unit_job }
import ./listing { Status }

fn listed(
  name: Str,
  speed: SpeedFactor,
  acceleration: AccelerationFactor,
  status: Status = :checked,
  jerk: Jerk = :not_stated,
) -> Listing {
  Listing { id: name, name, factors: Factors { speed, acceleration, jerk }, status }
}

fn verdicts(catalog: [Listing], job: Job = unit_job) -> List<Verdict> {
  compare(catalog, job).map(it => it.verdict)
}

expect verdicts([]).is_empty()

test "a curve is beaten by one that ties on one peak and is better on the other" {
  rival = each(listed("Rival", 2, 4.9999), listed("Rival", 1.9999, 5))
  expect verdicts([listed("Ours", 2, 5), rival]) == [:beaten(rival), :worth_considering]
}

test "twins both stay, and so do curves that trade one peak for the other" {
  catalog = [listed("Twin", 2, 4), listed("Other twin", 2, 4), listed("Slow", 1.2, 8)]
  expect verdicts(catalog) == [:worth_considering, :worth_considering, :worth_considering]
}

test "a different jerk doesn't make a curve beat its twin" {
  catalog = [listed("Twin", 2, 4, jerk: :factor(40)), listed("Other twin", 2, 4, jerk: :infinite)]
  expect verdicts(catalog) == [:worth_considering, :worth_considering]
}

test "an unchecked or retired curve beats nothing, but an unchecked one can be beaten" {
  ours = listed("Ours", 2, 5)
  catalog = [
    ours,
    listed("New", 1.5, 4.5, :unchecked),
    listed("Old", 1, 1, :retired),
    listed("Poor", 3, 9, :unchecked),
  ]
  expect verdicts(catalog) == [:worth_considering, :awaiting_check, :beaten(ours)]
}

test "in a chain, each curve is said to be beaten by the best, in whatever order they come" {
  (best, middle, worst) =
    (listed("Best", 1.5, 4.5), listed("Middle", 1.8, 5), listed("Worst", 2, 6))
  expect verdicts([worst, middle, best]) == [:beaten(best), :beaten(best), :worth_considering]
  expect verdicts([best, worst, middle]) == [:worth_considering, :beaten(best), :beaten(best)]
}

test "a curve that's over a limit is said to be, even if it's beaten too" {
  job = Job { ..unit_job, speed_limit: 2, acceleration_limit: 6 }
  catalog = [listed("Fits", 2, 4), listed("Harsh", 1.2, 8), listed("Fast", 2.1, 5)]
  expect verdicts(catalog, job)
    == [:worth_considering, :over_limit(:acceleration), :over_limit(:speed)]
}

// ## Where jerk counts

const smooth_job = Job { ..unit_job, jerk: :finite }

test "a curve that isn't smooth enough is told why, and beats nothing" {
  catalog = [
    listed("Jumpy", 1.5, 4.5, jerk: :infinite),
    listed("Unknown", 1.5, 4.5, :unchecked),
    listed("Sharp", 1.5, 4.5, jerk: :factor(60.0001)),
    listed("Ours", 2, 6, jerk: :factor(60)),
    listed("Fast", 2.1, 6, jerk: :infinite),
  ]
  expect verdicts(catalog, Job { ..unit_job, speed_limit: 2, jerk: :limit(60) }) == [
    :not_smooth(:infinite),
    :not_smooth(:not_stated),
    :not_smooth(:over_limit),
    :worth_considering,
    :over_limit(:speed),
  ]
}

test "better peaks beat a curve only with a jerk that's no higher, and lower jerk alone doesn't" {
  ours = listed("Ours", 2, 6, jerk: :factor(60))
  (rival, is_beaten) = each(
    (listed("Rival", 2, 5.9999, jerk: :factor(60)), true),
    (listed("Rival", 1.5, 5, jerk: :factor(60.0001)), false),
    (listed("Rival", 2, 6, jerk: :factor(40)), false),
    (listed("Rival", 2.0001, 5, jerk: :factor(40)), false),
  )

  verdict_of_ours: Verdict = if is_beaten { :beaten(rival) } else { :worth_considering }
  expect verdicts([ours, rival], smooth_job) == [verdict_of_ours, :worth_considering]
}
