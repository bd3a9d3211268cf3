// What becomes of an invitation when its sender loses her rights.
import test_tabs { css }
import server/scenarios { becomes_true, TestClient, anonymous, checkpoint, kill, start }
import ./account { mailed_code, signed_in }
import ./main { play }
import ./people { id_of, invited }
import ./reset
import ./roles { Role }

with scenarios

// Returns the code in the link that's mailed.
fn invite(sender: TestClient, name: Str, role: Role = :designer) -> Text {
  since = checkpoint()
  sender.send(Server.people.invite(name, "{name}@example.com", role))
  mailed_code(name, since)
}

// Returns false if the link is refused.
pub fn accept(code: Str) -> Bool {
  anonymous().send(Server.reset.set_password(code, "a-password")) catch e {
    expect e.code == "bad-link"
    return false
  }

  true
}

fn everyone(staff: TestClient) -> List<Text> {
  staff.send(Server.people.list()).map(it => copy it.name).sorted()
}

test "People says who each invitation is from, until it's accepted" with test_tabs {
  play(() => {
    (admin, cy, sue) = (signed_in("admin"), invited("cy", :admin).0, invited("sue", :senior).0)
    _ = (invite(cy, "di", :admin), invite(sue, "flo"))
    expect accept(invite(cy, "ed"))
    tab = admin.open_tab("/people")
    expect tab.texts(css(".list small")) == [
      "admin",
      "admin",
      "senior",
      "admin, invited by cy",
      "designer, invited by sue",
      "designer",
    ]
    tab.click("Make flo@example.com senior")
    expect tab.is_visible("senior, invited by Admin")
  })
}

test "disabling an admin ends her unused invitations for good, and no others" {
  play(() => {
    (admin, (cy, cy_id), (sue, _)) =
      (signed_in("admin"), invited("cy", :admin), invited("sue", :senior))
    (to_di, to_flo) = (invite(cy, "di", :admin), invite(sue, "flo"))
    expect accept(invite(cy, "ed"))
    kill()
    start([])
    admin.send(Server.people.set_disabled(cy_id, true))
    expect not accept(to_di)
    expect everyone(admin) == ["Admin", "cy", "ed", "flo", "sue"]
    expect signed_in("ed").send(Server.account.my_name()) == "ed" and accept(to_flo)

    admin.send(Server.people.set_disabled(cy_id, false))
    expect not accept(to_di)
    expect accept(invite(admin, "di"))
    expect not signed_in("di").send(Server.account.is_senior())
  })
}

test "demoting an admin ends her invitations, even one that she could still send" {
  role = each(Role.all)
  play(() => {
    (admin, (cy, cy_id)) = (signed_in("admin"), invited("cy", :admin))
    to_di = invite(cy, "di", role)
    admin.send(Server.people.set_role(cy_id, :senior))
    expect not accept(to_di)
  })
}

test "an invitation is from whoever last sent it or changed its role" {
  play(() => {
    (admin, (hal, hal_id)) = (signed_in("admin"), invited("hal", :admin))
    ((sue, sue_id), (tom, _)) = (invited("sue", :senior), invited("tom", :senior))
    to_flo = invite(sue, "flo")
    hal.send(Server.people.set_role(id_of(hal, "flo"), :senior))
    admin.send(Server.people.set_disabled(hal_id, true))
    expect not accept(to_flo)

    _ = invite(sue, "gus")
    to_gus = invite(tom, "gus")
    admin.send(Server.people.set_disabled(sue_id, true))
    expect accept(to_gus)
  })
}
