import test_tabs { open_tab }
import server/scenarios { anonymous }
import ./account { join_by_form }
import ./main { play }

test "a visitor has to join to see the catalog, which starts empty" with scenarios, test_tabs {
  play(() => {
    expect anonymous().send(Server.catalog.list()) fails e and e.kind is :signed_out
    tab = open_tab("/curves")
    join_by_form(tab, "ann")
    expect tab.is_visible("No curves have been recorded yet.")
  })
}
