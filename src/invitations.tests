// What becomes of an invitation when its sender loses her rights.
import tasks
import test_tabs { css }
import server/scenarios { TestClient, anonymous, checkpoint, kill, start, wait }
import ./account
import ./main { play }
import ./people
import ./reset
import ./roles { Role }
import ./testing/accounts { accept, invite, invited, mailed_code, person_id, signed_in }
import ./testing/races { Lag }

with scenarios

fn everyone(staff: TestClient) -> List<Text> {
  staff.send(Server.people.list()).map(it => copy it.name).sorted()
}

test "People says who each invitation is from, until it's accepted" with test_tabs {
  play(() => {
    (admin, cy, sue) = (signed_in("admin"), invited("cy", :admin).0, invited("sue", :senior).0)
    _ = (invite(cy, "di", :admin), invite(sue, "flo"))
    expect accept(invite(cy, "ed"))
    tab = admin.open_tab("/people")
    expect tab.texts(css(".list small")) == [
      "admin",
      "admin",
      "senior",
      "admin, invited by cy",
      "designer, invited by sue",
      "designer",
    ]
    tab.click("Make flo@example.com senior")
    expect tab.is_visible("senior, invited by Admin")
  })
}

test "disabling an admin ends her unused invitations for good, and no others" {
  play(() => {
    (admin, (cy, cy_id), (sue, _)) =
      (signed_in("admin"), invited("cy", :admin), invited("sue", :senior))
    (to_di, to_flo) = (invite(cy, "di", :admin), invite(sue, "flo"))
    expect accept(invite(cy, "ed"))
    kill()
    start([])
    admin.send(Server.people.set_disabled(cy_id, true))
    expect not accept(to_di)
    expect everyone(admin) == ["Admin", "cy", "ed", "flo", "sue"]
    expect signed_in("ed").send(Server.account.my_name()) == "ed" and accept(to_flo)

    admin.send(Server.people.set_disabled(cy_id, false))
    expect not accept(to_di)
    expect accept(invite(admin, "di"))
    expect not signed_in("di").send(Server.account.is_senior())
  })
}

test "a link from Forgot your password ends with its invitation, unless it has been used" {
  play(() => {
    (cy, cy_id) = invited("cy", :admin)
    (to_di, _) = (invite(cy, "di", :admin), invite(cy, "ed", :senior))
    wait(1h)
    (again_to_di, again_to_ed) = (ask_for_link("di"), ask_for_link("ed"))
    expect accept(again_to_ed)

    admin = signed_in("admin")
    admin.send(Server.people.set_disabled(cy_id, true))
    expect not accept(to_di) and not accept(again_to_di)
    expect everyone(admin) == ["Admin", "cy", "ed"]
    expect signed_in("ed").send(Server.account.is_senior())
  })
}

fn ask_for_link(name: Str) -> Text {
  since = checkpoint()
  anonymous().send(Server.reset.send_link("{name}@example.com"))
  mailed_code(name, since)
}

test "demoting an admin ends her invitations, even one that she could still send" {
  role = each(Role.all)
  play(() => {
    (admin, (cy, cy_id)) = (signed_in("admin"), invited("cy", :admin))
    to_di = invite(cy, "di", role)
    admin.send(Server.people.set_role(cy_id, :senior))
    expect not accept(to_di)
  })
}

test "an invitation is from whoever last sent it or changed its role" {
  play(() => {
    (admin, (hal, hal_id)) = (signed_in("admin"), invited("hal", :admin))
    ((sue, sue_id), (tom, _)) = (invited("sue", :senior), invited("tom", :senior))
    to_flo = invite(sue, "flo")
    hal.send(Server.people.set_role(person_id(hal, "flo"), :senior))
    admin.send(Server.people.set_disabled(hal_id, true))
    expect not accept(to_flo)

    _ = invite(sue, "gus")
    to_gus = invite(tom, "gus")
    admin.send(Server.people.set_disabled(sue_id, true))
    expect accept(to_gus)
  })
}

test "an invitation that's disabled or has expired ends with the rest" {
  play(() => {
    cy_id = invited("cy", :admin).1
    _ = invite(signed_in("cy"), "di", :admin)
    wait(200h)
    (admin, _) = (signed_in("admin"), invite(signed_in("cy"), "ed", :admin))
    admin.send(Server.people.set_disabled(person_id(admin, "ed"), true))
    admin.send(Server.people.set_disabled(cy_id, true))
    expect everyone(admin) == ["Admin", "cy"]
  })
}

// ## Any order of events

type Colleague = cy | sue
type Guest = di | ed

// The first admin does whatever is done to a colleague.
type Step =
  | invite(by: Colleague, guest: Guest, role: Role)
  | change_role(by: Colleague, guest: Guest, role: Role)
  | accept(Guest)
  | give_role(Colleague, Role)
  | suspend(Colleague)
  | restart

type Steps = List<Step> where it.size <= 8

data Link { code: Text, from: Colleague, role: Role }

test "whatever happens, a link works just if its sender has lost no rights since" (steps: Steps) {
  set_time_limit(2m)
  play(() => {
    admin = signed_in("admin")
    var ranks = Map<Colleague, Role>(), clients = Map<Colleague, TestClient>()
    var open = Map<Guest, Link>(), codes = List<Text>(), members = List<Text>()
    for (who, role) in [(Colleague.cy, Role.admin), (:sue, :senior)] {
      (ranks[who], clients[who]) = (role, invited(who.name, role).0)
    }

    for step in [Step.invite(:cy, :di, :admin), :invite(:sue, :ed, :designer)] + steps {
      match step {
        :invite(by, guest, role) => {
          code = invite(clients[by], guest.name, role) catch _ { continue }
          codes.push(code)
          open[guest] = Link { code, from: by, role }
        }
        :change_role(by, guest, role) => {
          link = copy (open.get(guest) else continue)
          clients[by].send(Server.people.set_role(person_id(admin, guest.name), role)) catch _ {
            continue
          }

          if role != link.role { open[guest] = Link { ..link, from: by, role } }
        }
        :accept(guest) => {
          expect accept((open.swap_remove(guest) else continue).code)
          members.push(guest.name)
        }
        :give_role(who, role) => {
          admin.send(Server.people.set_role(person_id(admin, who.name), role))
          if Int(role) < Int(ranks[who]) { open.retain((_, link) => link.from != who) }
          ranks[who] = role
        }
        :suspend(who) => {
          for is_disabled in [true, false] {
            admin.send(Server.people.set_disabled(person_id(admin, who.name), is_disabled))
          }

          clients[who] = signed_in(who.name)
          open.retain((_, link) => link.from != who)
        }
        :restart => {
          kill()
          start([])
        }
      }

      listed = admin.send(Server.people.list()).filter(it => it.is_invited)
      expect listed.map(it => "{it.name} from {it.inviter else "nobody"}").sorted()
        == open.map((guest, link) => "{guest.name} from {link.from.name}").sorted()
    }

    for code in codes {
      expect accept(code) == open.any((_, link) => link.code == code)
    }

    for name in members {
      expect signed_in(name).send(Server.account.my_name()) == name
    }
  })
}

test "as an admin loses her rights, a link is used in time or never, and she sends no other" (
  lags: [Lag; 3],
  is_demoted: Bool,
) {
  set_time_limit(2m)
  play(() => {
    (admin, (cy, cy_id)) = (signed_in("admin"), invited("cy", :admin))
    to_di = invite(cy, "di", :admin)
    replies = simulate(only: [], () => tasks.map_index(3, i => {
      wait(1ms * lags[i])
      match i {
        0 if is_demoted => admin.post_call(Server.people.set_role(cy_id, :senior))
        0 => admin.post_call(Server.people.set_disabled(cy_id, true))
        1 => anonymous().post_call(Server.reset.set_password(to_di, "a-password"))
        else => cy.post_call(Server.people.invite("ed", "ed@example.com", :admin))
      }
    }))

    expect replies[0].status() == 200 and replies.all(it => it.status() < 500)
    expect admin.send(Server.people.list()).all(it => not it.is_invited)
    expect everyone(admin).has("di") == (replies[1].status() == 200)
  })
}
