import tasks
import test_tabs { css, open_blank_tab, open_tab, role }
import server/scenarios { anonymous }
import ./curves
import ./earlier_releases { before_invitation_senders, play_after_upgrade }
import ./helpers {
  counter_now, edit_counter, invited, joined, listed, named, own_waits, retire, sign_in_by_form,
  signed_in, started, told,
}
import ./main { play }
import ./spellings { Gap, Spelling, Unseen, Word, spelled }
import ./timer
import ./waits

with scenarios

test "a coordinator lists a counter, edits it, retires it and brings it back" with test_tabs {
  play(() => {
    (_, tab) = (invited("cy", :coordinator), open_blank_tab())
    tab.set_time_zone("Europe/Dublin")
    tab.visit("/sign-in")
    sign_in_by_form(tab, "cy", "a-password")
    tab.click("Manage")
    tab.click("List a counter")
    expect tab.value("Time zone of its clock") == "Europe/Dublin"
    tab.type("Name", "Post office")
    tab.type("Time zone of its clock", "new york")
    tab.press("enter")
    tab.click("List it")

    tab.click("Edit Post office")
    tab.type("Address (optional)", "4 Mill Street")
    tab.click("Save")
    expect tab.texts(css("tbody td"))[..4]
      == ["Post office", "4 Mill Street", "America/New_York", "Taking reports"]

    tab.click("Retire Post office")
    tab.click("Retire")
    expect tab.texts(css("tbody .status")) == ["Retired"]
    tab.click("Bring back Post office")
    expect tab.texts(css("tbody .status")) == ["Taking reports"]
  })
}

test "a name that's taken and an unknown zone are explained" with test_tabs {
  play(() => {
    _ = listed("Post office")
    tab = signed_in("admin").open_tab("/manage")
    tab.click("List a counter")
    tab.type("Name", " POST office")
    tab.click("List it")
    expect tab.is_visible("Another counter already has that name.")

    tab.type("Time zone of its clock", "Atlantis")
    tab.type("Name", "Bank")
    tab.click("List it")
    expect tab.is_visible("Choose a time zone from the list.") and tab.value("Name") == "Bank"
  })
}

test "Enter doesn't turn Iran into Europe/Tirane, which has those letters too" with test_tabs {
  play(() => {
    tab = signed_in("admin").open_tab("/manage")
    tab.click("List a counter")
    tab.type("Time zone of its clock", "Iran")
    tab.press("enter")
    expect tab.value("Time zone of its clock") == "Iran"
  })
}

test "Enter picks the zone whose whole name was typed, whichever others match" with test_tabs {
  set_time_limit(2m)
  names = tzdata.names().filter(state.is_offered_zone)
  lowered = names.map(name => name.lower_ascii())
  play(() => {
    tab = signed_in("admin").open_tab("/manage")
    tab.click("List a counter")
    for i, name in lowered {
      if lowered.count(other => other.contains(name)) == 1 { continue }
      tab.type("Time zone of its clock", name.replace("_", " "))
      tab.press("enter")
      expect tab.value("Time zone of its clock") == names[i]
    }
  })
}

test "neither a member nor a visitor can change the list" with test_tabs {
  play(() => {
    (id, ann) = (listed("Post office"), joined("ann"))
    tab = ann.open_tab("/manage")
    expect not tab.is_visible("Manage") and not tab.is_visible("List a counter")

    renaming = Server.manage.update(id, Edit.of(named("Post office"), named("Mine")))
    retiring = Server.manage.set_retired(Seen.of(counter_now(id)), true)
    for (caller, status) in [(ann, 403), (anonymous(), 401)] {
      expect caller.post_call(Server.manage.add(named("Bank"))).status() == status
      expect caller.post_call(renaming).status() == status
      expect caller.post_call(retiring).status() == status
    }
  })
}

test "a screen that's out of date can't undo another coordinator's edit" {
  play(() => {
    (id, (cy, _)) = (listed("Post office"), invited("cy", :coordinator))
    stale = counter_now(id)
    _ = signed_in("admin").send(Server.manage.update(id, Edit.of(stale.details, named("Bank"))))

    expect cy.send(Server.manage.update(id, Edit.of(stale.details, named("Mail")))) fails e
      and e.code == "changed_elsewhere"
    expect cy.send(Server.manage.set_retired(Seen.of(stale), true)) fails e
      and e.code == "changed_elsewhere"
    expect counter_now(id) == Counter { id, details: named("Bank"), is_retired: false }
  })
}

test "a counter that two coordinators list at once is listed once" {
  play(() => {
    both = [signed_in("admin"), invited("cy", :coordinator).0]
    replies = tasks.map_index(2, i => both[i].post_call(Server.manage.add(named("Bank"))))
    expect replies.count(reply => reply.status() == 200) == 1
    expect anonymous().send(Server.counters.list()).size == 1
  })
}

test "an edit doesn't bring a retired counter back, or give it another's name" {
  play(() => {
    (id, _, admin) = (listed("Post office"), listed("Bank"), signed_in("admin"))
    retire(id)
    was = counter_now(id).details
    expect admin.send(Server.manage.update(id, Edit.of(was, named("BANK")))) fails e
      and e.message == "Another counter already has that name."
    _ = admin.send(Server.manage.update(id, Edit.of(was, named("Mail"))))
    expect counter_now(id) == Counter { id, details: named("Mail"), is_retired: true }
  })
}

test "a second space doesn't make a name a new one" {
  play(() => {
    _ = listed("Post office")
    expect listed("Post  office") fails e and e.message == "Another counter already has that name."
  })
}

// ## Names that look alike

fn accepts(names: [Text]) -> Bool {
  var db = state.empty_state()
  for i, name in names {
    save(edit db, "{i}", named(name), false) catch _ { return false }
  }

  true
}

test "a second counter is accepted just when its name has other words" (
  words: [Word; 2],
  other_words: [Word; 2],
  one: Spelling,
  other: Spelling,
) {
  first = spelled(words, one)
  expect not accepts([copy first, spelled(words, other)])
  expect accepts([first, spelled(other_words, other)]) == (other_words != words)
}

test "a name has to show something" (gap: Gap, unseen: Unseen) {
  name: Text = "{unseen.text}{gap.text}{unseen.text}"
  expect state.CounterName.of(name) is none or not accepts([name])
}

// ## Time zones

const zone_field = "Time zone of its clock"

test "typing EST suggests nothing, and typing the city suggests New York" with test_tabs {
  play(() => {
    tab = signed_in("admin").open_tab("/manage")
    tab.click("List a counter")
    tab.type(zone_field, "EST")
    expect tab.texts(role(:option)).is_empty() and tab.is_visible("Try the nearest large city.")
    for typed in ["york", "new york", "new  york"] {
      tab.type(zone_field, typed)
      expect tab.texts(role(:option)) == ["America/New_York"]
    }
  })
}

test "a new counter doesn't start in the device's zone if that isn't offered" with test_tabs {
  play(() => {
    tab = open_blank_tab()
    tab.set_time_zone("Etc/GMT+5")
    tab.visit("/sign-in")
    sign_in_by_form(tab, "admin", "a-password")
    tab.click("Manage")
    tab.click("List a counter")
    expect tab.value(zone_field) == ""
  })
}

test "a counter can't be given a fixed offset, so New York's 12:30 in March is an afternoon" {
  play(() => {
    post = listed("Post office", zone: "UTC")
    for zone in ["EST", "MST", "Etc/GMT+5"] {
      expect listed("Bank", zone: zone) fails e and e.message == "Choose a time zone from the list."
      expect edit_counter(post, named("Post office", zone)) fails e
        and e.message == "Choose a time zone from the list."
    }

    bank = listed("Bank", zone: "America/New_York")
    scenarios.wait(24h * 20 + 7h + 30m)
    ann = joined("ann")
    seen = started(ann, bank)
    scenarios.wait(20m)
    _ = ann.send(Server.timer.finish(seen, :served))
    expect own_waits(ann)[0].report == told(bank, "12:30", "12:50", date: "2027-03-21")
    picture = ann.send(Server.curves.one(bank, :all_time))
    expect (picture.morning.count(), picture.afternoon.count()) == (0, 1)
  })
}

test "just UTC and the names with a slash, outside Etc/, are offered and accepted" {
  play(() => {
    offered = signed_in("admin").send(Server.manage.zone_names())
    for zone in tzdata.names() {
      (area, place) = zone.cut('/')
      is_right = zone == "UTC" or (place is not none and area != "Etc")
      var db = state.empty_state()
      save(edit db, "post", named("Post office", zone), false) catch _ {}
      expect offered.has(zone) == is_right and db.counters.has("post") == is_right
    }
  })
}

// The release that saved this counter gave these times and shares.
test "a counter that's already in EST keeps it, and works as before" with test_tabs {
  play_after_upgrade(before_invitation_senders, () => {
    scenarios.wait(48h)  // so that the saved files forget the calls that made them
    (ann, picture) = (signed_in("ann"), copy anonymous().send(Server.curves.overview())[0])
    post = picture.counter.id
    expect own_waits(ann).map(own => copy own.report)
      == [told(post, "11:30", "11:50", date: "2026-07-01")]
    expect picture.morning.shares == List.filled(20, 1000000) + [0]
      and picture.morning.typical == 20
    expect picture.afternoon.count() == 0
    ann.send(Server.waits.add(told(post, "09:00", "09:20")))

    tab = signed_in("admin").open_tab("/manage")
    tab.click("Edit Post office")
    tab.type("Name", "Mail")
    tab.type("Opening hours (optional)", "9 to 5")
    tab.click("Save")
    retire(post)
    expect counter_now(post).details == Details { ..named("Mail", "EST"), hours: "9 to 5" }
  })
}
