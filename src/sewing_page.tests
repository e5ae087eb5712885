// Sewing, through the page.
import test_tabs { becomes_true, css, wait }
import server/scenarios
import ./helpers/quilting { left_for, sew_all, sew_one, small_plan }
import ./helpers/scenes { new_scene, Scene }
import ./helpers/tabs { space_at }
import ./main { play }

with scenarios, test_tabs

test "a member tries a patch, sees what it would score, and sews it for everyone to see" {
  play(() => {
    Scene { ann, bo, id, .. } = new_scene(small_plan())
    sew_all([ann, bo], id, ["aL/I aL%I", "aI%L"])
    (anns, bos) = (ann.open_tab("/quilts/{id}"), bo.open_tab("/quilts/{id}"))
    expect bos.is_disabled("Sew it in")
    bos.click("Row 2, column 2: empty")
    expect bos.is_visible("Here it finishes 1 pattern worth 4 points, 1 of them yours.")
    bos.click("Top right triangle")
    expect bos.has_text(css(".forecast"), "won't score") and bos.count(css(".preview-outline")) == 0
    bos.click("Top left triangle")
    bos.click("Indigo")
    expect bos.is_visible("Here it finishes 1 pattern worth 24 points, 6 of them yours.")
    expect bos.count(css(".preview-outline")) == 1 and left_for(bo, id) == 3
    tried = css(".board g[transform='translate(40 40)'] polygon")
    expect bos.attribute(tried, "fill") == "url(#fabric-indigo)"

    bos.click("Sew it in")
    expect bos.is_visible("You finished 1 pattern worth 24 points, 6 of them yours!")
    expect bos.is_visible("2 of 3 left today") and bos.is_disabled("Sew it in")
    expect becomes_true(3s, () => anns.texts(css(".totals dd")) == ["4 of 20", "1", "24"])
  })
}

test "finding a patch ends the preview, and choosing the space again brings back the same one" {
  play(() => {
    Scene { ann, bo, id, .. } = new_scene()
    sew_all([ann, bo], id, ["aC bC", "aC"])
    tab = bo.open_tab("/quilts/{id}")
    forecast = "Here it finishes 1 pattern worth 4 points, 2 of them yours."
    for target in [space_at(2, 2), "Plain square", "Cherry"] { tab.click(target) }
    expect tab.is_visible(forecast) and tab.count(css(".preview-outline")) == 1

    for target in ["Journal", "Find patch 1"] { tab.click(target) }
    expect tab.count(css(".preview-outline")) == 0 and tab.is_disabled("Sew it in")
    expect tab.has_text(css(".patch-label"), "Row 1, column 1 was sewn by Ann")

    tab.click(space_at(2, 2))
    expect tab.is_visible(forecast) and tab.is_visible("11 of 12 left today")
  })
}

test "each shape is sewn as it's named, and picking the other triangle's color swaps them" {
  play(() => {
    Scene { ann, id, .. } = new_scene(small_plan(allowance: 6))
    tab = ann.open_tab("/quilts/{id}")
    tab.click("With cherry")
    for i, (shape, sewn) in [
      ("Plain square", "plain linen"),
      ("Top left triangle", "linen top left, cherry bottom right"),
      ("Top right triangle", "linen top right, cherry bottom left"),
      ("Bottom right triangle", "cherry top left, linen bottom right"),
      ("Bottom left triangle", "cherry top right, linen bottom left"),
    ] {
      tab.click(shape)
      tab.click("Row 1, column {i + 1}: empty")
      tab.click("Sew it in")
      expect tab.is_visible("Row 1, column {i + 1}: {sewn}, by Ann")
    }

    tab.click("Cherry")
    expect tab.is_checked("With linen")
  })
}

test "someone whose space is taken first is told, and can sew that patch elsewhere" {
  play(() => {
    Scene { ann, bo, id, .. } = new_scene(small_plan(allowance: 1))
    tab = bo.open_tab("/quilts/{id}")
    tab.click("Row 1, column 1: empty")

    // Ann's patch comes while Bo is deciding, or else overtakes his on a slow connection.
    if each(false, true) {
      tab.set_network(:late_request(2s))
      tab.click("Sew it in")
    }

    sew_one(ann, id, 1, 1)
    tab.set_network(:ok)
    wait(10s)
    expect tab.has_text(css(".forecast"), "Ann got there first") and tab.is_disabled("Sew it in")
    expect tab.is_visible("Row 1, column 1: plain linen, by Ann")
      and tab.is_visible("1 of 1 left today")
    tab.click("Row 1, column 2: empty")
    tab.click("Sew it in")
    expect tab.is_visible("0 of 1 left today")
  })
}

test "a patch is sewn once, whatever the network does" {
  play(() => {
    Scene { ann, id, .. } = new_scene(small_plan())
    tab = ann.open_tab("/quilts/{id}")
    tab.click("Row 1, column 1: empty")
    tab.set_network(each(:lost_request(1), :lost_reply(1), :repeat(5s)))
    tab.click("Sew it in")
    wait(45s)
    expect tab.is_visible("2 of 3 left today") and not tab.has_text(css("body"), "already sewed")
  })
}

test "a page that's left open says when new patches come, and then offers them" {
  play(() => {
    Scene { ann, id, .. } = new_scene(small_plan(allowance: 1, time_zone: "Asia/Tokyo"))
    sew_one(ann, id, 1, 1)
    tab = ann.open_tab("/")
    expect tab.is_visible("You're done for today")
    tab.click("Spring")
    expect tab.has_text(css(".refill"), "3:00") and not tab.is_visible("Sew it in")
    wait(6h)
    expect becomes_true(1m, () => tab.is_visible("1 of 1 left today"))
  })
}

test "hints mark where the reader could score" {
  play(() => {
    Scene { ann, bo, id, .. } = new_scene(small_plan())
    sew_all([ann, bo], id, [". aL/I aL%I", ". aI%L"])
    (anns, bos) = (ann.open_tab("/quilts/{id}"), bo.open_tab("/quilts/{id}"))
    expect bos.count(css(".sparkle")) == 0
    for tab in [anns, bos] { tab.click("Show where I could score") }
    expect bos.attribute(css(".sparkle"), "transform") == "translate(80 40)"
    expect anns.count(css(".sparkle")) == 0 and anns.has_text(css(".controls"), "Nowhere yet")
  })
}
