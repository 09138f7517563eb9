// The list of counters on the first screen, and its search.
import test_tabs { css, open_tab }
import server/scenarios
import ./helpers { edit_counter, listed, named, retire, signed_in }
import ./main { play }
import ./manage
import ./spellings { Spelling, Word, spelled }

with scenarios

test "a visitor sees that no counters are listed yet" with test_tabs {
  play(() => {
    expect open_tab("/").is_visible("No counters are listed yet")
  })
}

test "an address that leads nowhere says so, and links to the counters" with test_tabs {
  play(() => {
    for (address, message) in [
      ("/counters/missing", "There's no such counter."),
      ("/nowhere", "There's nothing at this address."),
    ] {
      tab = open_tab("/")
      tab.visit(address)
      expect tab.texts(css("h1")) == [message] and tab.attribute("See all counters", "href") == "/"
    }
  })
}

test "a search leaves out opening hours, and finds a retired counter" with test_tabs {
  play(() => {
    edit_counter(listed("Post office"), Details { ..named("Post office"), hours: "Weekdays" })
    retire(listed("Old depot"))
    tab = open_tab("/")
    tab.type("Find a counter", "weekdays")
    expect tab.is_visible("No counter matches “weekdays”.")
    tab.type("Find a counter", "depot")
    expect tab.count(css("article")) == 0 and not tab.screen().contains("No counter matches")
    expect tab.has_text(css(".retired"), "Retired:")
      and tab.texts(css(".retired a")) == ["Old depot"]
  })
}

test "a counter is found by its name and address as they're shown" with test_tabs {
  play(() => {
    details = Details { ..named("Post  office"), address: "1\u{a0}Ma\u{200b}in Street" }
    _ = signed_in("admin").send(Server.manage.add(details))
    tab = open_tab("/")
    for search in ["Post office", "post   office", "1 main street"] {
      tab.type("Find a counter", search)
      expect tab.count(css("article")) == 1
    }

    tab.type("Find a counter", "Postoffice")
    expect tab.count(css("article")) == 0 and tab.is_visible("No counter matches “Postoffice”.")
  })
}

test "a search finds a counter just when it has its words, however either is spelled" (
  words: [Word; 2],
  other_words: [Word; 2],
  saved: Spelling,
  typed: Spelling,
) with test_tabs {
  play(() => {
    (admin, text) = (signed_in("admin"), spelled(words, saved))
    _ = admin.send(Server.manage.add(named(text)))
    _ = admin.send(Server.manage.add(Details { ..named("Bank"), address: text }))
    for sought in [words, other_words] {
      screen: Url = "/?search={spelled(sought, typed)}"
      is_there = "{words[0].name} {words[1].name}".contains("{sought[0].name} {sought[1].name}")
      expect open_tab(screen).count(css("article")) == if is_there { 2 } else { 0 }
    }
  })
}
