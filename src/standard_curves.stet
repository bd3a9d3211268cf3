// The curves that are in every textbook, so that a new catalog needn't be typed in.
import server/backend { Tx, User }
import ../share/factors { AccelerationFactor, Factors, Jerk, SpeedFactor }
import ./curve { Curve, Details }
import ./state { State }

table Standard       | title: Str           | speed: SpeedFactor | acceleration: AccelerationFactor {
  parabolic          | "Parabolic"          | 2.0000             | 4.0000
  harmonic           | "Simple harmonic"    | 1.5708             | 4.9348
  double_harmonic    | "Double harmonic"    | 2.0405             | 9.8696
  cycloidal          | "Cycloidal"          | 2.0000             | 6.2832
  modified_trapezoid | "Modified trapezoid" | 2.0000             | 4.8881
  modified_sine      | "Modified sine"      | 1.7596             | 5.5280
  mcv_25             | "MCV 25"             | 1.4788             | 6.1943
  mcv_50             | "MCV 50"             | 1.2753             | 8.0127
  cubic              | "2-3 polynomial"     | 1.5000             | 6.0000
  quintic            | "3-4-5 polynomial"   | 1.8750             | 5.7735
  septic             | "4-5-6-7 polynomial" | 2.1875             | 7.5132
}

table Standard.jerk(self) -> Jerk {
  :parabolic          => :infinite
  :harmonic           => :infinite
  :double_harmonic    => :infinite
  :cycloidal          => :factor(39.4784)
  :modified_trapezoid => :factor(61.4260)
  :modified_sine      => :factor(69.4664)
  :mcv_25             => :factor(103.7866)
  :mcv_50             => :factor(201.3807)
  :cubic              => :infinite
  :quintic            => :factor(60.0000)
  :septic             => :factor(52.5000)
}

fn Standard.notes(self) -> Str {
  match self {
    :parabolic => """
      Constant acceleration for half the move, and then constant braking.
      No move from rest to rest has a lower peak acceleration, but its three jumps make it noisy.
      """
    :harmonic => """
      s = (1 − cos πt) / 2
      Smooth where a return follows at once. Beside a dwell, its acceleration jumps.
      """
    :double_harmonic => """
      s = (1 − cos πt) / 2 − (1 − cos 2πt) / 8
      For a dwell, a rise and an immediate return. It starts very gently, and ends at its peak.
      """
    :cycloidal => """
      s = t − sin(2πt) / 2π
      Its jerk is finite, and it excites little vibration. Suits light, springy followers at speed.
      """
    :modified_trapezoid => """
      Constant acceleration, reached and left by sine ramps that each take an eighth of the move.
      Keeps the forces on a heavy follower low, with finite jerk.
      """
    :modified_sine => """
      Two sine waves of acceleration, joined at an eighth and seven eighths of the move.
      The usual choice for indexing drives, with finite jerk and a smooth, low driving torque.
      """
    :mcv_25 => """
      Modified constant velocity: a modified sine whose middle 25% is at a steady speed.
      Gives a smaller pressure angle for a little more acceleration.
      """
    :mcv_50 => """
      Modified constant velocity: a modified sine whose middle 50% is at a steady speed.
      Suits feeding, and keeping pace with a conveyor.
      """
    :cubic => """
      s = 3t² − 2t³
      The simplest polynomial from rest to rest. Its acceleration jumps at both ends.
      """
    :quintic => """
      s = 10t³ − 15t⁴ + 6t⁵
      Its acceleration is zero at both ends. A good all-rounder between two dwells.
      """
    :septic => """
      s = 35t⁴ − 84t⁵ + 70t⁶ − 20t⁷
      Even its jerk is zero at both ends, which pays only if the cam is cut very accurately.
      """
  }
}

fn Standard.details(self) -> Details {
  factors = Factors { speed: @speed, acceleration: @acceleration, jerk: @jerk() }
  Details { name: @title, factors, notes: @notes() }
}

export query is_any_missing(_user: User, db: State) -> Bool {
  Standard.all.any(standard => db.curves_named(standard.title).is_empty())
}

// Records those that the catalog doesn't have, going by their names. They're the user's own
// entries, as if she had typed them, so someone else has to check them.
export mutation record(user: User, edit db: State, edit tx: Tx) {
  for standard in Standard.all {
    // Each curve that has been added so far has a new line in its history, as `State.rules` asks.
    invariant every id: Text {
      db.history.count_in(:under(id)) > (old db.history).count_in(:under(id))
        or (db.history.count_in(:under(id)) == (old db.history).count_in(:under(id))
          and identical(db.curves.row(id), (old db.curves).row(id)))
    }

    if db.curves_named(standard.title).is_empty() {
      _ = db.add_curve(edit tx, Curve(standard.details(), user.id))
    }
  }
}
