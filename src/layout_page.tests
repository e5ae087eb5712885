// What the screens share, through the page.
import test_tabs { css }
import server/scenarios
import ./account { joined }
import ./main { play }
import ./sewing { new_quilt }

with scenarios, test_tabs

test "the first link in the header leads back to the open quilts" {
  play(() => {
    tab = joined("Ann").open_tab("/quilts/{new_quilt()}")
    tab.click("On the frame")
    expect tab.address() == "/" and tab.texts(css("nav [aria-current]")) == ["On the frame"]
  })
}
