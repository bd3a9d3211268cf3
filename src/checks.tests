import calls { Edit }
import tasks
import test_tabs { css }
import server/scenarios { becomes_true, wait }
import ./curves
import ./main { play }
import ./people
import ./testing/accounts { invited, joined, senior, signed_in }
import ./testing/catalogs {
  add_curve, as_seen, check_curve, curve_id_of, details_of, page_of, stock_catalog,
}
import ./testing/races { Lag }

with scenarios

test "a senior checks a curve and then withdraws that, as its author watches" with test_tabs {
  play(() => {
    ann = joined("ann")
    address = "/curves/{add_curve(ann, "Cubic", 1.5, 6)}"
    (author, checker) = (ann.open_tab(address), senior("sue").open_tab(address))
    expect author.is_visible("Only a senior can give or withdraw a check.")
    expect not author.is_visible("Mark Cubic as checked")

    checker.click("Mark Cubic as checked")
    expect becomes_true(2s, () => author.has_text(css(".banner"), "Checked by sue on Mar 1"))
    expect not author.is_visible("Withdraw check")

    checker.click("Withdraw check")
    checker.type("Reason", "I read the wrong row.")
    checker.click("Withdraw")
    expect becomes_true(2s, () => author.is_visible("Awaiting check"))
    expect author.is_visible("I read the wrong row.")
    expect author.texts(css(".history p")) == [
      "sue withdrew the check",
      "sue checked it as 1.5000 and 6.0000 (jerk: Not stated)",
      "ann recorded it as 1.5000 and 6.0000 (jerk: Not stated)",
    ]
  })
}

test "nobody checks her own entry, whatever her role" {
  play(() => {
    (sue, _) = invited("sue", each(:senior, :admin))
    id = add_curve(sue, "Cubic", 1.5, 6)
    expect check_curve(sue, id) fails e and e.message.starts_with("This is your own entry")
    expect page_of(sue, id).status is :unchecked and not page_of(sue, id).allowed.has(:check)
  })
}

test "a designer can't give or withdraw a check by calling the server" {
  play(() => {
    bo = joined("bo")
    id = add_curve(joined("ann"), "Cubic", 1.5, 6)
    expect check_curve(bo, id) fails e and e.kind is :forbidden
    check_curve(senior("sue"), id)
    expect bo.send(Server.checks.withdraw(as_seen(bo, id), "No.")) fails e and e.kind is :forbidden
  })
}

test "a check that arrives late doesn't undo a withdrawal" {
  play(() => {
    (sue, sam) = (senior("sue"), senior("sam"))
    id = add_curve(joined("ann"), "Cubic", 1.5, 6)
    late = Server.checks.give(as_seen(sam, id))
    check_curve(sue, id)
    sue.send(Server.checks.withdraw(as_seen(sue, id), "The source has a misprint."))
    expect sam.send(late) fails e and e.code == "changed_elsewhere"
  })
}

test "of three seniors who check a curve at once, one does and the others are told" (
  lags: [Lag; 3],
) {
  set_time_limit(2m)
  play(() => {
    id = add_curve(joined("ann"), "Cubic", 1.5, 6)
    seniors = ["sue", "sam", "sid"].map(name => senior(name))
    seen = as_seen(seniors[0], id)
    simulate(only: [], () => {
      replies = tasks.map_index(3, i => {
        wait(1ms * lags[i])
        seniors[i].post_call(Server.checks.give(seen))
      })

      expect replies.count(reply => reply.status() == 200) == 1
      expect replies.count(reply => reply.contains("has already been checked")) == 2
    })
  })
}

test "the queue says what each check would set aside, and which aren't hers to give"
    with test_tabs {
  play(() => {
    (ann, sue) = stock_catalog()
    _ = add_curve(sue, "Mistyped", 2.5, 4.5)
    expect not ann.open_tab("/curves").screen().contains("To check")

    tab = sue.open_tab("/curves")
    tab.click("To check (1)")
    expect tab.texts(css(".queue dd"))
      == ["1.5000", "4.5000", "Not stated", "2.5000", "4.5000", "Not stated"]
    expect tab.texts(css(".standing p")) == [
      "Where jerk doesn't count, no checked curve beats it.",
      "Where jerk doesn't count, once checked, it will set aside Harmonic.",
      "Where jerk doesn't count, it's beaten by Parabolic, at 2.0000 and 4.0000.",
    ]
    expect tab.count(css(".queue .alert")) == 1
      and tab.has_text(css(".queue li:last-child"), "No move from rest")
    expect not tab.is_visible("Mark Mistyped as checked")

    tab.click("Mark Thirds as checked")
    expect tab.texts(css(".queue h2")) == ["Mistyped"] and not tab.is_visible("To check (1)")
    tab.visit("/curves/{curve_id_of(ann, "Thirds")}")
    expect tab.texts(css(".standing p")) == [
      "Where jerk doesn't count, no checked curve beats it.",
      "Where jerk doesn't count, it beats Cycloidal, Harmonic and Mistyped.",
    ]
  })
}

test "when a check races a change of factors, the new factors never end up checked" (
  lags: [Lag; 2],
) {
  set_time_limit(2m)
  play(() => {
    (ann, sue) = (joined("ann"), senior("sue"))
    id = add_curve(ann, "Cubic", 1.5, 6)
    seen = as_seen(sue, id)
    change = Edit.of(seen.value.details, details_of("Cubic", 1.5, 0.6))
    simulate(only: [], () => {
      replies = tasks.map_index(2, i => {
        wait(1ms * lags[i])
        if i == 0 {
          sue.post_call(Server.checks.give(seen))
        } else {
          ann.post_call(Server.curves.update(id, change))
        }
      })

      expect replies[1].status() == 200 and page_of(ann, id).status is :unchecked
    })
  })
}

test "a check is saved once, with its history, even if the server crashes or its disk fails" {
  play(() => {
    sue = senior("sue")
    id = add_curve(joined("ann"), "Cubic", 1.5, 6)
    (same_call, giving) =
      (sue.with_header("idempotency-key", "k1"), Server.checks.give(as_seen(sue, id)))
    _ = simulate(() => same_call.post_call(giving))
    same_call.send(giving)
    expect page_of(sue, id).status is :checked and page_of(sue, id).history.size == 2
  })
}

test "a senior who is demoted checks no more, but her checks stand" {
  play(() => {
    (ann, (sue, sue_id)) = (joined("ann"), invited("sue", :senior))
    (first, second) = (add_curve(ann, "Cubic", 1.5, 6), add_curve(ann, "Parabolic", 2, 4))
    check_curve(sue, first)
    signed_in("admin").send(Server.people.set_role(sue_id, :designer))
    expect check_curve(sue, second) fails e and e.kind is :forbidden
    expect page_of(ann, first).status is :checked
  })
}

test "a senior who is disabled checks no more, but her checks stand in her name" {
  play(() => {
    (ann, (sue, sue_id)) = (joined("ann"), invited("sue", :senior))
    (first, second) = (add_curve(ann, "Cubic", 1.5, 6), add_curve(ann, "Parabolic", 2, 4))
    check_curve(sue, first)
    signed_in("admin").send(Server.people.set_disabled(sue_id, true))
    expect sue.send(Server.checks.give(as_seen(ann, second))) fails e and e.kind is :signed_out
    expect page_of(ann, first).status is :checked and page_of(ann, first).check?.checker == "sue"
  })
}
