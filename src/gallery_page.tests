// Bound quilts, the gallery and the replay, through the page.
import test_tabs { becomes_true, css, role, wait }
import server/scenarios { kill, start }
import ./helpers/accounts { joined }
import ./helpers/quilting { binding_of, sew_all, small_plan, start_with_a_patch }
import ./helpers/scenes { new_scene, Scene, scene_under_way }
import ./main { play }

with scenarios, test_tabs

test "the curator binds a quilt, which stays in the gallery with its scores after a restart" {
  play(() => {
    Scene { cora, dee, id, .. } = scene_under_way()
    (tab, onlooker) = (cora.open_tab("/quilts/{id}"), dee.open_tab("/quilts/{id}"))
    expect not onlooker.is_visible("Bind the quilt")
    tab.click("Bind the quilt")
    expect tab.is_visible("13 spaces will stay empty.")
    tab.type("Dedication (optional)", "For Di")
    tab.click("Bind it")
    expect becomes_true(3s, () => onlooker.is_visible("For Di"))
    expect not onlooker.is_visible("Sew it in") and not tab.is_visible("Rename")

    kill()
    start([])
    onlooker.visit("/gallery")
    expect onlooker.texts(css(".quilt-card p"))
      == ["Mar 1, 2027 · 2 patterns · 3 quilters", "Top score: Ann, with 19 points"]
    onlooker.click("Spring")
    expect onlooker.is_visible("Sewn by 3 quilters, and bound by Cora on Mar 1, 2027.")
    expect onlooker.texts(css("tbody tr")) == ["1 A Ann 3 2 19", "2 B Bo 3 2 9", "3 D Dee 1 0 0"]
  })
}

test "a full quilt waits for its curator, and a tie names everyone in it" {
  play(() => {
    Scene { admin, ann, bo, id, .. } = new_scene(small_plan(allowance: 10))
    sew_all([ann, bo], id, ["aL aL aL aL aL", "aL aL aL aL aL", "bL bL bL bL bL", "bL bL bL bL bL"])
    tab = ann.open_tab("/")
    expect tab.is_visible("Ready to be bound")
    tab.click("Spring")
    expect tab.is_visible("Every space is filled. Now Cora can bind the quilt.")
    admin.send(binding_of(id, 20))
    tab.visit("/gallery")

    // Across the middle lie four 2×2 blocks, six 3×3 and two 4×4, which have 102 patches in all.
    expect tab.is_visible("Top score: Ann and Bo, with 51 points")
    tab.click("Spring")
    expect tab.has_text(css(".quilt-label"), "bound by Admin")
    tab.click(role(:tab, "Patterns"))
    tab.click("Show older patterns")
    expect tab.count(css(".patterns li")) == 12
  })
}

test "the gallery is in the order of binding, and its second page starts where the first ends" {
  play(() => {
    cora = joined("Cora", :curator)
    ids = List.filled_by(14, number => start_with_a_patch(cora, "{number}"))
    for id in ids.reversed() {
      cora.send(binding_of(id, 1))
      wait(1s)
    }

    tab = cora.open_tab("/gallery")
    expect tab.texts(css(".quilt-card h2")) == List.filled_by(12, number => "{number}")
    tab.click("Older quilts")
    expect tab.texts(css(".quilt-card h2")) == ["12", "13"] and tab.is_visible("Nobody scored")
  })
}

test "a replay shows the quilt and its scores as they were after each patch" {
  play(() => {
    Scene { cora, ann, id, .. } = scene_under_way()
    cora.send(binding_of(id, 7))
    tab = ann.open_tab("/quilts/{id}")
    tab.click("Replay")
    wait(600ms)
    expect tab.count(css(".board .patch")) == 2

    tab.type("Patches shown", "5")
    wait(1s)
    expect tab.is_visible("Patch 5 of 7, by Bo on Mar 1, 2027")
    expect tab.texts(css("tbody tr")) == ["1 A Ann 3 1 18", "2 B Bo 2 1 6"]
    tab.click("Replay")
    wait(5s)
    expect tab.count(css(".board .patch")) == 7 and tab.is_visible("Replay")
  })
}
