import test_tabs { css, open_tab }
import server/scenarios { TestClient, anonymous, checkpoint }
import ./account { joined, mailed_code, signed_in }
import ./main { play }
import ./people
import ./reset
import ./roles { Role }

// Returns someone whom the admin has invited, and their account's id.
pub fn invited(name: Str, role: Role = :member) -> (TestClient, Text) {
  (admin, since) = (signed_in("admin"), checkpoint())
  admin.send(Server.people.invite(name, "{name}@example.com", role))
  anonymous().send(Server.reset.set_password(mailed_code(name, since), "a-password"))
  (signed_in(name), id_of(admin, name))
}

pub fn id_of(staff: TestClient, name: Str) -> Text {
  everyone = staff.send(Server.people.list())
  copy (everyone.first_where(it => it.email == "{name}@example.com") else panic("not listed")).id
}

test "an admin invites a coordinator, demotes them, and disables them" with scenarios, test_tabs {
  play(() => {
    (office, since) = (signed_in("admin").open_tab("/account"), checkpoint())
    office.click("People")
    office.click("Invite someone")
    office.type("Their name", "ann")
    office.type("Their email", "ann@example.com")
    office.type("Their role", "coordinator")
    office.click("Invite")
    anonymous().send(Server.reset.set_password(mailed_code("ann", since), "a-password"))

    ann = signed_in("ann")
    expect ann.send(Server.people.list()).size == 2
    office.click("Change ann@example.com")
    office.click("Make member")
    expect ann.send(Server.people.list()) fails e and e.kind is :forbidden
    office.click("Change ann@example.com")
    office.click("Disable")
    expect ann.send(Server.people.list()) fails e and e.kind is :signed_out
  })
}

test "coordinators can't give a role, or change their equals or an admin" with scenarios {
  play(() => {
    ((ann, _), _) = (invited("ann", :coordinator), invited("bo", :coordinator))
    inviting = Server.people.invite("cy", "cy@example.com", :coordinator)
    expect ann.send(inviting) fails e and e.kind is :forbidden
    for person in ann.send(Server.people.list()) {
      expect ann.send(Server.people.set_disabled(person.id, true)) fails e and e.kind is :forbidden
    }
  })
}

test "an admin can disable another, even the first, but not themselves" with scenarios {
  play(() => {
    ((ann, ann_id), first) = (invited("ann", :admin), signed_in("admin"))
    ann.send(Server.people.set_disabled(id_of(ann, "admin"), true))
    expect first.send(Server.people.list()) fails e and e.kind is :signed_out
    expect ann.send(Server.people.set_disabled(ann_id, true)) fails e and e.kind is :forbidden
  })
}

// ## Invitations from someone who is then disabled or demoted

// Returns the code in the invitation's link.
fn link_from(sender: TestClient, name: Str, role: Role) -> Text {
  since = checkpoint()
  sender.send(Server.people.invite(name, "{name}@example.com", role))
  mailed_code(name, since)
}

pub fn link_works(code: Str) -> Bool {
  anonymous().send(Server.reset.set_password(code, "a-password")) catch e {
    expect e.kind is :invalid
    return false
  }

  true
}

test "disabling an admin withdraws their open invitations for good, and no others"
    with scenarios, test_tabs {
  play(() => {
    (admin, (bo, bo_id)) = (signed_in("admin"), invited("bo", :admin))
    (cys_link, dis_link) = (link_from(bo, "cy", :admin), link_from(bo, "di", :member))
    expect link_works(dis_link)
    eds_link = link_from(admin, "ed", :member)
    scenarios.kill()
    scenarios.start([])

    office = admin.open_tab("/people")
    office.click("Change bo@example.com")
    office.click("Disable")
    expect not link_works(cys_link)
    expect office.texts(css("tbody td:first-child")) == ["Admin", "bo", "di", "ed"]
    expect signed_in("di").send(Server.account.my_name()) == "di" and link_works(eds_link)

    admin.send(Server.people.set_disabled(bo_id, false))
    expect not link_works(cys_link)
    expect joined("cy").send(Server.account.me())?.is_coordinator == false
  })
}

test "demoting an admin withdraws the invitations that they sent last, and promoting them doesn't"
    with scenarios {
  play(() => {
    (admin, (bo, bo_id)) = (signed_in("admin"), invited("bo", :admin))
    (cys_link, _) = (link_from(bo, "cy", :admin), link_from(bo, "di", :member))
    dis_newer_link = link_from(admin, "di", :member)
    admin.send(Server.people.set_role(bo_id, :coordinator))
    expect not link_works(cys_link) and link_works(dis_newer_link)

    eds_link = link_from(bo, "ed", :member)
    admin.send(Server.people.set_role(bo_id, :admin))
    expect link_works(eds_link) and not link_works(cys_link)
  })
}
