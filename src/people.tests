import tasks
import test_tabs { css, open_tab }
import server/scenarios { TestClient, anonymous, checkpoint }
import ./earlier_releases { before_invitation_senders, play_after_upgrade }
import ./helpers { id_of, invited, joined, mailed_code, signed_in }
import ./main { play }
import ./people
import ./reset
import ./roles { Role }
import ./spellings { Spelling }

test "an admin invites a coordinator, demotes them, and disables them" with scenarios, test_tabs {
  play(() => {
    (office, since) = (signed_in("admin").open_tab("/account"), checkpoint())
    office.click("People")
    office.click("Invite someone")
    office.type("Their name", "ann")
    office.type("Their email", "ann@example.com")
    office.type("Their role", "coordinator")
    office.click("Invite")
    anonymous().send(Server.reset.set_password(mailed_code("ann", since), "a-password"))

    ann = signed_in("ann")
    expect ann.send(Server.people.list()).size == 2
    office.click("Change ann@example.com")
    office.click("Make member")
    expect ann.send(Server.people.list()) fails e and e.kind is :forbidden
    office.click("Change ann@example.com")
    office.click("Disable")
    expect ann.send(Server.people.list()) fails e and e.kind is :signed_out
  })
}

test "coordinators can't give a role, or change their equals or an admin" with scenarios {
  play(() => {
    ((ann, _), _) = (invited("ann", :coordinator), invited("bo", :coordinator))
    inviting = Server.people.invite("cy", "cy@example.com", :coordinator)
    expect ann.send(inviting) fails e and e.kind is :forbidden
    for person in ann.send(Server.people.list()) {
      expect ann.send(Server.people.set_disabled(person.id, true)) fails e and e.kind is :forbidden
    }
  })
}

test "a coordinator can only disable a member, or withdraw their invitation"
    with scenarios, test_tabs {
  play(() => {
    (cy, _) = invited("cy", :coordinator)
    cy.send(Server.people.invite("di", "di@example.com", :member))
    tab = cy.open_tab("/people")
    expect tab.texts(css("tbody td:first-child")) == ["Admin", "cy", "di"]
    for name in ["admin", "cy"] { expect not tab.is_visible("Change {name}@example.com") }

    tab.click("Change di@example.com")
    expect tab.texts(test_tabs.role(:menuitem)) == ["Disable", "Withdraw the invitation"]
    tab.click("Withdraw the invitation")
    expect tab.texts(css("tbody td:first-child")) == ["Admin", "cy"]
  })
}

test "an admin can disable another, even the first, but not themselves" with scenarios {
  play(() => {
    ((ann, ann_id), first) = (invited("ann", :admin), signed_in("admin"))
    ann.send(Server.people.set_disabled(id_of(ann, "admin"), true))
    expect first.send(Server.people.list()) fails e and e.kind is :signed_out
    expect ann.send(Server.people.set_disabled(ann_id, true)) fails e and e.kind is :forbidden
  })
}

test "a person is found by their name as it's shown" (saved: Spelling) with scenarios, test_tabs {
  play(() => {
    (admin, name) = (signed_in("admin"), "Ma{saved.unseen.text}ry{saved.gap.text}Lee")
    admin.send(Server.people.invite(name, "guest@example.com", :member))
    tab = admin.open_tab("/people")
    tab.type("Find a person", "mary lee")
    scenarios.wait(2s)
    expect tab.texts(css("tbody .status")) == ["Invited"]
  })
}

// ## Invitations from someone who is then disabled or demoted

// Returns the code in the invitation's link.
fn link_from(sender: TestClient, name: Str, role: Role) -> Text {
  since = checkpoint()
  sender.send(Server.people.invite(name, "{name}@example.com", role))
  mailed_code(name, since)
}

fn link_works(code: Str) -> Bool {
  anonymous().send(Server.reset.set_password(code, "a-password")) catch e {
    expect e.kind is :invalid
    return false
  }

  true
}

test "disabling an admin withdraws their open invitations for good, and no others"
    with scenarios, test_tabs {
  play(() => {
    (admin, (bo, bo_id)) = (signed_in("admin"), invited("bo", :admin))
    (cys_link, dis_link) = (link_from(bo, "cy", :admin), link_from(bo, "di", :member))
    expect link_works(dis_link)
    eds_link = link_from(admin, "ed", :member)
    scenarios.kill()
    scenarios.start([])

    office = admin.open_tab("/people")
    office.click("Change bo@example.com")
    office.click("Disable")
    expect not link_works(cys_link)
    expect office.texts(css("tbody td:first-child")) == ["Admin", "bo", "di", "ed"]
    expect signed_in("di").send(Server.account.my_name()) == "di" and link_works(eds_link)

    admin.send(Server.people.set_disabled(bo_id, false))
    expect not link_works(cys_link)
    expect joined("cy").send(Server.account.me())?.is_coordinator == false
  })
}

test "demoting an admin withdraws the invitations that they sent last, and promoting them doesn't"
    with scenarios {
  play(() => {
    (admin, (bo, bo_id)) = (signed_in("admin"), invited("bo", :admin))
    (cys_link, _) = (link_from(bo, "cy", :admin), link_from(bo, "di", :member))
    dis_newer_link = link_from(admin, "di", :member)
    admin.send(Server.people.set_role(bo_id, :coordinator))
    expect not link_works(cys_link) and link_works(dis_newer_link)

    eds_link = link_from(bo, "ed", :member)
    admin.send(Server.people.set_role(bo_id, :admin))
    expect link_works(eds_link) and not link_works(cys_link)
  })
}

test "an invitation is withdrawn even if its guest has since been promoted or disabled"
    with scenarios {
  play(() => {
    (admin, (bo, bo_id)) = (signed_in("admin"), invited("bo", :coordinator))
    links = [link_from(bo, "cy", :member), link_from(bo, "di", :member)]
    admin.send(Server.people.set_role(id_of(admin, "cy"), :admin))
    admin.send(Server.people.set_disabled(id_of(admin, "di"), true))
    admin.send(Server.people.set_role(bo_id, :member))
    expect admin.send(Server.people.list()).size == 2
    for link in links { expect not link_works(link) }
  })
}

test "an invitation from before senders were recorded stays" with scenarios {
  play_after_upgrade(before_invitation_senders, () => {
    admin = signed_in("admin")
    admin.send(Server.people.set_disabled(id_of(admin, "bo"), true))
    expect link_works("d6d73145832943d749921c89b21bc99n")
    expect signed_in("cy").send(Server.account.is_admin())
  })
}

// ## Against a plain list

type Sender = bo | cy
type Guest = di | ed

type Step =
  | invite(Sender, Guest, Role)
  | accept(Guest)
  | withdraw(Guest)
  | give_role(Sender, Role)
  | disable(Sender)
  | enable(Sender)
  | restart

type Steps = List<Step> where it.size <= 12

data OpenInvitation { sender: Sender, guest: Guest, link: Text }

fn check_against_model(steps: [Step]) {
  admin = signed_in("admin")
  var senders = Sender.all.map(sender => invited(sender.name, :admin))
  var roles = [Role.admin, Role.admin]
  var open = List<OpenInvitation>(), accepted = List<Guest>(), all_links = List<Text>()
  for step in steps {
    match step {
      :invite(sender, guest, role) => {
        link = link_from(senders[Int(sender)].0, guest.name, role) catch _ { continue }
        open.retain(it => it.guest != guest)
        open.push(OpenInvitation { sender, guest, link })
        all_links.push(link)
      }
      :accept(guest) => if open.find_where(it => it.guest == guest) is some(at) {
        expect link_works(open.remove(at).link)
        accepted.push(guest)
      }
      :withdraw(guest) => if open.find_where(it => it.guest == guest) is some(at) {
        admin.send(Server.people.withdraw(id_of(admin, open.remove(at).guest.name)))
      }
      :give_role(sender, role) => {
        admin.send(Server.people.set_role(senders[Int(sender)].1, role))
        if Int(role) < Int(roles[Int(sender)]) { open.retain(it => it.sender != sender) }
        roles[Int(sender)] = role
      }
      :disable(sender) => {
        admin.send(Server.people.set_disabled(senders[Int(sender)].1, true))
        open.retain(it => it.sender != sender)
      }
      :enable(sender) => {
        admin.send(Server.people.set_disabled(senders[Int(sender)].1, false))
        senders[Int(sender)].0 = signed_in(sender.name)
      }
      :restart => {
        scenarios.kill()
        scenarios.start([])
      }
    }

    everyone = admin.send(Server.people.list())
    expect everyone.filter(it => it.is_invited).map(it => copy it.name).sorted()
      == open.map(it => Text(it.guest.name)).sorted()
    expect everyone.count(it => not it.is_invited) == 3 + accepted.size
  }

  for link in all_links { expect link_works(link) == open.any(it => it.link == link) }
}

test "a link works just while it's the newest, and its sender hasn't been disabled or demoted" (
  steps: Steps,
) with scenarios {
  set_time_limit(2m)
  opening: List<Step> = [:invite(:bo, :di, :admin), :invite(:cy, :ed, :member)]
  play(() => check_against_model(opening + steps))
}

test "an invitation that's sent as its sender is removed doesn't outlast them" with scenarios {
  play(() => {
    (admin, (bo, bo_id)) = (signed_in("admin"), invited("bo", :admin))
    removal = each(
      admin.new_call(Server.people.set_disabled(bo_id, true)),
      admin.new_call(Server.people.set_role(bo_id, :coordinator)),
    )

    remover = each(0..4)
    _ = tasks.map_index(4, i => {
      if i == remover {
        removal.send()
      } else {
        bo.post_call(Server.people.invite("cy", "cy{i}@example.com", :admin))
      }
    })

    expect admin.send(Server.people.list()).size == 2
  })
}
