import test_tabs { css }
import server/scenarios { anonymous, checkpoint }
import ./account
import ./catalog
import ./main { play }
import ./reset
import ./testing/accounts { invited, mailed_code, person_id, signed_in }

test "an admin invites someone as a senior, demotes them, and disables them"
    with scenarios, test_tabs {
  play(() => {
    (office, since) = (signed_in("admin").open_tab("/account"), checkpoint())
    office.click("People")
    office.type("Their name", "ann")
    office.type("Their email", "ann@example.com")
    office.type("Their role", "senior")
    office.click("Invite")
    anonymous().send(Server.reset.set_password(mailed_code("ann", since), "a-password"))

    ann = signed_in("ann")
    expect ann.send(Server.people.list()).size == 2
    office.click("Make ann@example.com designer")
    expect ann.send(Server.people.list()) fails e and e.kind is :forbidden
    office.click("Disable ann@example.com")
    expect ann.send(Server.people.list()) fails e and e.kind is :signed_out
    office.click("Enable ann@example.com")
    expect signed_in("ann").send(Server.account.my_name()) == "ann"
  })
}

test "a senior invites and disables a designer, but can't promote her" with scenarios, test_tabs {
  play(() => {
    ((sue, _), (ann, ann_id)) = (invited("sue", :senior), invited("ann"))
    expect sue.send(Server.people.set_role(ann_id, :senior)) fails e and e.kind is :forbidden

    (tab, since) = (sue.open_tab("/people"), checkpoint())
    expect tab.texts(css(".list button")) == ["Disable"]
    tab.click("Disable ann@example.com")
    expect ann.send(Server.catalog.list()) fails e and e.kind is :signed_out

    tab.type("Their name", "bo")
    tab.type("Their email", "bo@example.com")
    tab.click("Invite")
    anonymous().send(Server.reset.set_password(mailed_code("bo", since), "a-password"))
    expect not signed_in("bo").send(Server.account.is_senior())
  })
}

test "seniors can't give a role, or change their equals or an admin" with scenarios {
  play(() => {
    ((ann, _), _) = (invited("ann", :senior), invited("bo", :senior))
    inviting = Server.people.invite("cy", "cy@example.com", :senior)
    expect ann.send(inviting) fails e and e.kind is :forbidden
    for person in ann.send(Server.people.list()) {
      expect ann.send(Server.people.set_disabled(person.id, true)) fails e and e.kind is :forbidden
    }
  })
}

test "an admin can disable another, even the first, but not themselves" with scenarios {
  play(() => {
    ((ann, ann_id), first) = (invited("ann", :admin), signed_in("admin"))
    ann.send(Server.people.set_disabled(person_id(ann, "admin"), true))
    expect first.send(Server.people.list()) fails e and e.kind is :signed_out
    expect ann.send(Server.people.set_disabled(ann_id, true)) fails e and e.kind is :forbidden
  })
}
