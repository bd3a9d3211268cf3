// Holds the server to a plain model of one curve, written from NOTES.md. The proofs stop at the
// mutations' arguments, so this also covers who the server takes the caller to be, and restarts.
import calls { Edit, Seen }
import tasks
import server/scenarios { TestClient, kill, start, wait }
import ./catalog { Entry }
import ./checks
import ./curve { Details }
import ./curves
import ./main { play }
import ./people
import ./testing/accounts { invited, joined, signed_in }
import ./testing/catalogs { add_curve, details_of, page_of }
import ./testing/races { Lag }

with scenarios

// Ann, a designer, records the curve. Bo is a designer too, and Sue starts as a senior.
table Person | shown: Str {
  sue        | "sue"
  admin      | "Admin"
  ann        | "ann"
  bo         | "bo"
}

type Deed =
  | check
  | new_speed
  | withdraw
  | new_notes
  | retire
  | restore
  | new_acceleration
  | new_jerk
  | remark

// An edit goes round a few values, so that a curve often comes back to what it was.
fn edited(details: Details, deed: Deed) -> Details {
  var changed = details
  match deed {
    :new_speed => changed.factors.speed = if details.factors.speed == 2 { 3 } else { 2 }
    :new_acceleration => changed.factors.acceleration = if details.factors.acceleration == 6 {
      7
    } else {
      6
    }
    :new_jerk => changed.factors.jerk = match details.factors.jerk {
      :not_stated => :factor(60)
      :factor(_) => :infinite
      :infinite => :not_stated
    }
    else => changed.notes = if details.notes == "" { "Smooth." } else { "" }
  }

  changed
}

data Model {
  seniors: List<Person> = [:sue, :admin],
  details: Details = details_of("Cubic", 2, 6),
  speed_setter: Person = :ann,
  acceleration_setter: Person = :ann,
  jerk_setter: Person = :ann,
  checker: Person? = none,
  is_retired: Bool = false,
  changes: Int = 0,
  writers: List<Person> = [:ann],  // of its history, oldest first
}

type Answer = done | forbidden | out_of_date

fn Model.allows(self, person: Person, deed: Deed) -> Bool {
  is_senior = @seniors.has(person)
  is_maker = [Person.ann, @speed_setter, @acceleration_setter, @jerk_setter].has(person)
  match deed {
    :remark => true
    :check => is_senior and not is_maker and @checker is none and not @is_retired
    :withdraw => is_senior and @checker is not none
    else => (is_senior or person is :ann) and @is_retired == (deed is :restore)
  }
}

// `seen` is the curve as the person's page shows it.
fn Model.apply(edit self, person: Person, deed: Deed, seen: Model) -> Answer {
  if not @allows(person, deed) { return :forbidden }
  match deed {
    :remark => {}
    :new_speed | :new_acceleration | :new_jerk | :new_notes => {
      if seen.details != @details { return :out_of_date }
      @details = edited(@details, deed)
      if deed is :new_speed { @speed_setter = person }
      if deed is :new_acceleration { @acceleration_setter = person }
      if deed is :new_jerk { @jerk_setter = person }
      if deed is not :new_notes { @checker = none }
    }
    :check | :withdraw | :retire | :restore => {
      if seen.changes != @changes { return :out_of_date }
      @checker = if deed is :check { person } else { none }
      @is_retired = deed is :retire
    }
  }

  if deed is not :remark { @changes += 1 }
  @writers.push(person)
  :done
}

// The real server, with a client for each Person.
data Office { clients: List<TestClient>, sue_id: Text, curve_id: Text }

fn open_office() -> Office {
  ((sue, sue_id), ann) = (invited("sue", :senior), joined("ann"))
  curve_id = add_curve(ann, "Cubic", 2, 6)
  Office { clients: [sue, signed_in("admin"), ann, joined("bo")], sue_id, curve_id }
}

fn Office.entry(self) -> Entry { copy page_of(@clients[Int(Person.bo)], @curve_id).entry }

fn Office.apply(self, person: Person, deed: Deed, entry: Entry) -> Answer {
  (client, seen) = (@clients[Int(person)], Seen.of(entry))
  reply = match deed {
    :check => client.post_call(Server.checks.give(seen))
    :withdraw => client.post_call(Server.checks.withdraw(seen, "A misprint."))
    :retire => client.post_call(Server.curves.retire(seen))
    :restore => client.post_call(Server.curves.restore(seen))
    :remark => client.post_call(Server.curves.remark(entry.id, "Why?"))
    :new_speed | :new_acceleration | :new_jerk | :new_notes => {
      change = Edit.of(entry.details, edited(entry.details, deed))
      client.post_call(Server.curves.update(entry.id, change))
    }
  }

  if reply.status() == 200 { return :done }
  if reply.status() == 403 { return :forbidden }
  expect reply.contains("changed_elsewhere")
  :out_of_date
}

// What a colleague reads on the curve's page.
data Reading { details: Details, status: Text, checker: Text?, writers: List<Text> }

fn Office.reading(self) -> Reading {
  page = page_of(@clients[Int(Person.bo)], @curve_id)
  Reading {
    details: page.entry.details,
    status: page.status.name,
    checker: page.check?.checker,
    writers: page.history.reversed().map(it => it.person),
  }
}

fn Model.reading(self) -> Reading {
  Reading {
    details: @details,
    status: if @is_retired {
      "retired"
    } else if @checker is none {
      "unchecked"
    } else {
      "checked"
    },
    checker: @checker.map(it => Text(it.shown)),
    writers: @writers.map(it => Text(it.shown)),
  }
}

type Step =
  | on_fresh_page(Person, Deed)
  | on_old_page(Person, Deed)
  | open_page  // This is the one that then grows old.
  | switch_sues_role
  | restart

type Steps = List<Step> where it.size <= 30

test "whatever people do to a curve, the server agrees with the model" (steps: Steps) {
  set_time_limit(2m)
  play(() => {
    office = open_office()
    var model = Model {}, old_model = Model {}, old_entry = office.entry()
    for step in steps {
      match step {
        :on_fresh_page(person, deed) =>
          expect office.apply(person, deed, office.entry()) == model.apply(person, deed, copy model)
        :on_old_page(person, deed) =>
          expect office.apply(person, deed, old_entry) == model.apply(person, deed, old_model)
        :open_page => (old_model, old_entry) = (model, office.entry())
        :switch_sues_role => {
          is_demoted = model.seniors.has(:sue)
          model.seniors = if is_demoted { [:admin] } else { [:sue, :admin] }
          change =
            Server.people.set_role(office.sue_id, if is_demoted { :designer } else { :senior })
          office.clients[Int(Person.admin)].send(change)
        }
        :restart => {
          kill()
          start([])
        }
      }

      expect office.reading() == model.reading()
    }
  })
}

const orders = [[0, 1, 2], [0, 2, 1], [1, 0, 2], [1, 2, 0], [2, 0, 1], [2, 1, 0]]

test "three people who act on a curve at once get the answers of some order" (
  deeds: [Deed; 3],
  lags: [Lag; 3],
  is_checked: Bool,
) {
  set_time_limit(2m)
  play(() => {
    (office, racers) = (open_office(), [Person.sue, :admin, :ann])
    var seen = Model {}
    if is_checked {
      expect office.apply(:sue, :check, office.entry()) == seen.apply(:sue, :check, Model {})
    }

    entry = office.entry()
    answers = simulate(only: [], () => tasks.map_index(3, i => {
      wait(1ms * lags[i])
      office.apply(racers[i], deeds[i], entry)
    }))

    reading = office.reading()
    expect orders.any(order => {
      var model = copy seen
      order.all(i => model.apply(racers[i], deeds[i], seen) == answers[i])
        and model.reading() == reading
    })
  })
}
