import test_tabs { open_tab }
import server/scenarios { anonymous }
import ./account { join_by_form }
import ./main { play }

test "a new board has no anchorages, and only a skipper can see that" with scenarios, test_tabs {
  play(() => {
    expect anonymous().send(Server.anchorages.list()) fails e and e.kind is :signed_out
    tab = open_tab("/")
    join_by_form(tab, "ann")
    expect tab.is_visible("No anchorages are listed yet.")

    open_tab("/account").click("Sign out")
    expect tab.is_visible("Sign in") and not tab.is_visible("No anchorages are listed yet.")
  })
}
