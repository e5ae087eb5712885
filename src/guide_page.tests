// "How to play", through the page.
import test_tabs { css }
import server/scenarios
import ./helpers/accounts { joined, signed_in }
import ./main { play }

with scenarios, test_tabs

test "the guide works out its examples" {
  play(() => {
    tab = joined("Ann").open_tab("/")
    tab.click("How to play")
    expect tab.texts(css(".examples li")) == [
      "Cottage 1 symmetry × 4 patches = 4 points",
      "Pinwheel 2 symmetries × 4 patches = 8 points",
      "Bow tie 3 symmetries × 4 patches = 12 points",
      "Diamond 6 symmetries × 4 patches = 24 points",
    ]
  })
}

test "the guide explains sketches" {
  play(() => {
    tab = signed_in("admin").open_tab("/guide")
    expect tab.is_visible("Sketch something bigger") and tab.has_text(css("main"), "“Sew the rest”")
    expect tab.texts(css("section .steps h2"))
      == ["Draw it", "Pin it", "Sew it together", "Finish it"]
  })
}
