import test_tabs { open_tab }
import server/scenarios { anonymous }
import ./account { join_by_form }
import ./main { play }

test "a visitor can't see the hold" with scenarios {
  play(() => {
    expect anonymous().send(Server.hold.chart()) fails e and e.kind is :signed_out
  })
}

test "a new boat has no stacks, and a sign-out clears every tab" with scenarios, test_tabs {
  play(() => {
    tab = open_tab("/")
    join_by_form(tab, "jon")
    expect tab.is_visible("The hold hasn't been laid out yet")
    other = open_tab("/account")
    other.click("Sign out")
    expect tab.is_visible("Sign in") and not tab.is_visible("The hold hasn't been laid out yet")
  })
}
