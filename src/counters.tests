import test_tabs { open_tab }
import server/scenarios
import ./helpers { join_by_form }
import ./main { play }

with scenarios

test "a visitor sees that no counters are listed yet, and can join" with test_tabs {
  play(() => {
    tab = open_tab("/")
    expect tab.is_visible("No counters are listed yet")
    tab.click("Sign in or join")
    join_by_form(tab, "ann")
    expect tab.address() == "/" and tab.is_visible("Account menu for ann")

    tab.click("Account menu for ann")
    tab.click("Sign out")
    expect tab.is_visible("Sign in or join") and not tab.is_visible("Account menu for ann")
  })
}
