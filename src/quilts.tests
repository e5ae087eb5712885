import test_tabs { open_tab }
import server/scenarios { anonymous }
import ./account { join_by_form }
import ./main { play }

test "a newcomer is told that there's no quilt yet, and a visitor sees nothing"
    with scenarios, test_tabs {
  play(() => {
    expect anonymous().send(Server.quilts.in_progress()) fails e and e.kind is :signed_out
    tab = open_tab("/")
    join_by_form(tab, "Ann")
    expect tab.is_visible("Nothing is on the frame")
    open_tab("/").click("Sign out")
    expect tab.is_visible("Sign in")
  })
}
