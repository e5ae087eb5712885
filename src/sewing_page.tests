// Sewing, through the page.
import test_tabs { becomes_true, css, wait }
import server/scenarios
import ./helpers/accounts { joined }
import ./helpers/quilting { left_for, sew_all, sew_one }
import ./helpers/scenes { new_quilt }
import ./main { play }

with scenarios, test_tabs

test "a member tries a patch, sees what it would score, and sews it for everyone to see" {
  play(() => {
    (members, id) = ([joined("Ann"), joined("Bo")], new_quilt())
    sew_all(members, id, ["aL/I aL%I", "aI%L"])
    (ann, bo) = (members[0].open_tab("/quilts/{id}"), members[1].open_tab("/quilts/{id}"))
    expect bo.is_disabled("Sew it in")
    bo.click("Row 2, column 2: empty")
    expect bo.is_visible("Here it finishes 1 pattern worth 4 points, 1 of them yours.")
    bo.click("Top right triangle")
    expect bo.has_text(css(".forecast"), "won't score") and bo.count(css(".preview-outline")) == 0
    bo.click("Top left triangle")
    bo.click("Indigo")
    expect bo.is_visible("Here it finishes 1 pattern worth 24 points, 6 of them yours.")
    expect bo.count(css(".preview-outline")) == 1 and left_for(members[1], id) == 3
    tried = css(".board g[transform='translate(40 40)'] polygon")
    expect bo.attribute(tried, "fill") == "url(#fabric-indigo)"

    bo.click("Sew it in")
    expect bo.is_visible("You finished 1 pattern worth 24 points, 6 of them yours!")
    expect bo.is_visible("2 of 3 left today") and bo.is_disabled("Sew it in")
    expect becomes_true(3s, () => ann.texts(css(".totals dd")) == ["4 of 20", "1", "24"])
  })
}

test "each shape is sewn as it's named, and picking the other triangle's color swaps them" {
  play(() => {
    tab = joined("Ann").open_tab("/quilts/{new_quilt(allowance: 6)}")
    tab.click("With cherry")
    for i, (shape, sewn) in [
      ("Plain square", "plain linen"),
      ("Top left triangle", "linen top left, cherry bottom right"),
      ("Top right triangle", "linen top right, cherry bottom left"),
      ("Bottom right triangle", "cherry top left, linen bottom right"),
      ("Bottom left triangle", "cherry top right, linen bottom left"),
    ] {
      tab.click(shape)
      tab.click("Row 1, column {i + 1}: empty")
      tab.click("Sew it in")
      expect tab.is_visible("Row 1, column {i + 1}: {sewn}, by Ann")
    }

    tab.click("Cherry")
    expect tab.is_checked("With linen")
  })
}

test "someone whose space is taken first is told, and can sew that patch elsewhere" {
  play(() => {
    (ann, bo, id) = (joined("Ann"), joined("Bo"), new_quilt(allowance: 1))
    tab = bo.open_tab("/quilts/{id}")
    tab.click("Row 1, column 1: empty")

    // Ann's patch comes while Bo is deciding, or else overtakes his on a slow connection.
    if each(false, true) {
      tab.set_network(:late_request(2s))
      tab.click("Sew it in")
    }

    sew_one(ann, id, 1, 1)
    tab.set_network(:ok)
    wait(10s)
    expect tab.has_text(css(".forecast"), "Ann got there first") and tab.is_disabled("Sew it in")
    expect tab.is_visible("Row 1, column 1: plain linen, by Ann")
      and tab.is_visible("1 of 1 left today")
    tab.click("Row 1, column 2: empty")
    tab.click("Sew it in")
    expect tab.is_visible("0 of 1 left today")
  })
}

test "a patch is sewn once, whatever the network does" {
  play(() => {
    tab = joined("Ann").open_tab("/quilts/{new_quilt()}")
    tab.click("Row 1, column 1: empty")
    tab.set_network(each(:lost_request(1), :lost_reply(1), :repeat(5s)))
    tab.click("Sew it in")
    wait(45s)
    expect tab.is_visible("2 of 3 left today") and not tab.has_text(css("body"), "already sewed")
  })
}

test "a page that's left open says when new patches come, and then offers them" {
  play(() => {
    (ann, id) = (joined("Ann"), new_quilt(allowance: 1, time_zone: "Asia/Tokyo"))
    sew_one(ann, id, 1, 1)
    tab = ann.open_tab("/")
    expect tab.is_visible("You're done for today")
    tab.click("Spring")
    expect tab.has_text(css(".refill"), "3:00") and not tab.is_visible("Sew it in")
    wait(6h)
    expect becomes_true(1m, () => tab.is_visible("1 of 1 left today"))
  })
}

test "hints mark where the reader could score" {
  play(() => {
    (members, id) = ([joined("Ann"), joined("Bo")], new_quilt())
    sew_all(members, id, [". aL/I aL%I", ". aI%L"])
    (ann, bo) = (members[0].open_tab("/quilts/{id}"), members[1].open_tab("/quilts/{id}"))
    expect bo.count(css(".sparkle")) == 0
    for tab in [ann, bo] { tab.click("Show where I could score") }
    expect bo.attribute(css(".sparkle"), "transform") == "translate(80 40)"
    expect ann.count(css(".sparkle")) == 0 and ann.has_text(css(".controls"), "Nowhere yet")
  })
}
