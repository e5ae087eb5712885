// Sewing the rest of a sketch, through the page.
import test_tabs { becomes_true, BrowserTab, css, role, wait }
import server/scenarios
import ../share/drawings { bordered_diamond, diamond }
import ./curating
import ./helpers/accounts { id_of }
import ./helpers/quilting {
  binding_of, journal_of, left_for, newest_sketch, pin_one, sew_all, sew_one, square_plan,
}
import ./helpers/scenes { new_scene, Scene }
import ./helpers/tabs { listed, out_of_view, phone_of, tab_to }
import ./main { play }
import ./sketching
import ./people

with scenarios, test_tabs

const button = "Sew the rest of Dee's 2×2 at row 1, column 1"
const success = "You sewed 3 patches, which scored 24 points, 18 of them yours."

fn question(tab: BrowserTab) -> List<Text> { tab.texts(css("dialog p")) }

// The toasts, without their buttons.
fn messages(tab: BrowserTab) -> List<Text> {
  tab.texts(css(".toast")).map(it => it.replace(" ×", ""))
}

test "a member is told what the rest would score, can back out, and sews it for everyone to see" {
  play(() => {
    Scene { ann, bo, id, .. } = new_scene().with_diamond_begun()
    (tab, onlooker) = (ann.open_tab("/quilts/{id}"), bo.open_tab("/quilts/{id}"))
    tab.click(button)
    expect tab.is_visible("{button}?")
    expect question(tab) == ["You'd sew 3 patches, which would score 24 points, 18 of them yours."]
    tab.click("Go back")
    expect journal_of(ann, id) == ["1: Bo (1, 2)"] and messages(tab) == []

    tab.click(button)
    tab.click("Sew 3 patches")
    expect messages(tab) == [success] and tab.is_visible("9 of 12 left today")
    expect journal_of(ann, id)[1..] == ["2: Ann (1, 1)", "3: Ann (2, 1)", "4: Ann (2, 2) +24"]
    expect becomes_true(3s, () => {
      onlooker.texts(css("tbody tr")) == ["1 A Ann 3 1 18", "2 B Bo 1 1 6"]
    })

    onlooker.click(role(:tab, "Patterns"))
    expect onlooker.texts(css(".patterns li"))
      == ["2×2 at row 1, column 1 Ann +18 and Bo +6 Sketched by Dee 24 points"]
    onlooker.click("Journal")
    expect onlooker.texts(css(".journal p")) == [
      "Ann sewed row 2, column 2",
      "It finished Dee's 2×2 sketch.",
      "Ann sewed row 2, column 1",
      "Ann sewed row 1, column 1",
      "Bo sewed row 1, column 2",
    ]
  })
}

test "the sketch of someone who is disabled can be finished, and is still theirs" {
  play(() => {
    Scene { cora, ann, id, .. } = new_scene().with_diamond_begun()
    cora.send(Server.people.set_disabled(id_of(cora, "dee"), true))
    tab = ann.open_tab("/quilts/{id}")
    expect listed(tab) == ["Dee's 2×2 at row 1, column 1 Worth 24 points · 1 of 4 sewn"]
    for target in [button, "Sew 3 patches"] { tab.click(target) }
    expect tab.texts(css("tbody tr")) == ["1 A Ann 3 1 18", "2 B Bo 1 1 6"]
    tab.click(role(:tab, "Patterns"))
    expect tab.is_visible("Sketched by Dee")
  })
}

test "someone who would have sewn the whole block is warned that it won't score" {
  play(() => {
    Scene { ann, bo, dee, id, .. } = new_scene()
    pin_one(dee, id, diamond)
    tab = ann.open_tab("/quilts/{id}")
    tab.click(button)
    warning: Text = "The block won't score, since every patch in it would be yours."
    expect question(tab) == ["You'd sew 4 patches, which would score no points.", warning]
    tab.click("Sew 4 patches")
    expect messages(tab) == ["You sewed 4 patches, which scored no points."]
    expect listed(tab) == [] and tab.texts(css(".totals dd")) == ["4 of 36", "0", "0"]

    // Her own patch in the block doesn't help it, and Bo's beside it make another pattern.
    pin_one(ann, id, ["C C", "C C"], 5, 1)
    sew_all([ann, bo], id, ["", "", "", "", "aC . bC", ". . bC"])
    wait(3s)
    tab.click("Sew the rest of Ann's 2×2 at row 5, column 1")
    expect question(tab)
      == ["You'd sew 3 patches, which would score 4 points, 2 of them yours.", warning]
  })
}

test "the points that are foretold include every pattern on the way, and the replay has each patch" {
  play(() => {
    Scene { cora, ann, bo, dee, id, .. } = new_scene()
    pin_one(dee, id, bordered_diamond)
    pin_one(ann, id, diamond, 2, 2)
    sew_all([ann, bo], id, ["bC bC bC bC", "bC bL/I"])
    tab = ann.open_tab("/quilts/{id}")
    tab.click("Sew the rest of Dee's 4×4 at row 1, column 1")
    expect question(tab)
      == ["You'd sew 10 patches, which would score 168 points, 107 of them yours."]
    tab.click("Sew 10 patches")
    expect messages(tab) == ["You sewed 10 patches, which scored 168 points, 107 of them yours."]

    cora.send(binding_of(id, 16))
    wait(3s)
    for (shown, patterns) in [(10, 3), (11, 5), (15, 7), (16, 9)] {
      tab.type("Patches shown", "{shown}")
      tab.click(role(:tab, "Patterns"))
      expect tab.count(css(".board .patch")) == shown and tab.count(css(".patterns li")) == patterns
    }
  })
}

test "someone with too few patches is told how far they'll go, and with none isn't asked" {
  play(() => {
    Scene { ann, dee, id, .. } = new_scene(square_plan(allowance: 3))
    pin_one(dee, id, diamond)
    tab = ann.open_tab("/quilts/{id}")
    tab.click(button)
    expect question(tab) == [
      "You'd sew 3 patches, which would score no points.",
      "That's all you have left today, so 1 space of the sketch would stay empty.",
    ]

    tab.click("Sew 3 patches")
    expect listed(tab) == ["Dee's 2×2 at row 1, column 1 Worth 24 points · 3 of 4 sewn"]
    wait(10s)
    tab.click(button)
    expect question(tab) == []
    expect messages(tab)
      == ["You've sewn all of today's patches into this quilt. Come back tomorrow."]
  })
}

test "if things change during the question, no more is sewn than was agreed, and the news is true" {
  play(() => {
    Scene { ann, bo, id, .. } = new_scene(square_plan(allowance: 3)).with_diamond_begun()
    sew_one(ann, id, 6, 6)
    tab = ann.open_tab("/quilts/{id}")
    tab.click(button)
    is_new_day = each(false, true)
    if is_new_day { wait(16h) } else { sew_all([ann, bo], id, ["bL/I", "bI%L"]) }
    tab.click("Sew 2 patches")
    expect messages(tab)
      == if is_new_day {
        ["You sewed 2 patches, which scored no points."]
      } else {
        ["You sewed 1 patch, which scored 24 points, 6 of them yours."]
      }
  })
}

table Ending | reason: Str {
  spoiled    | "That sketch has been spoiled."
  finished   | "That sketch has been finished."
  taken_down | "That sketch is no longer up."
  bound      | "This quilt has been bound, so it can't change any more."
}

test "if the sketch ends during the question, nothing is sewn and the page says so" {
  set_time_limit(3m)
  play(() => {
    Scene { cora, ann, bo, dee, id, .. } = new_scene().with_diamond_begun()
    (tab, ending) = (ann.open_tab("/quilts/{id}"), each(Ending.all))
    tab.click(button)
    match ending {
      :spoiled => sew_one(bo, id, 2, 2, "C")
      :finished => sew_all([bo], id, ["aL/I", "aI%L aI/L"])
      :taken_down => dee.send(Server.sketching.take_down(id, newest_sketch(dee, id)))
      :bound => cora.send(binding_of(id, 1, told: 1))
    }

    // Her page may or may not have heard by then.
    wait(each(0s, 5s))
    tab.click("Sew 3 patches")
    expect messages(tab) == ["Nothing was sewn. {ending.reason}"] and left_for(ann, id) == 12
  })
}

test "if the quilt is discarded during the question, the page says so" {
  play(() => {
    Scene { cora, ann, dee, id, .. } = new_scene()
    pin_one(dee, id, diamond)
    tab = ann.open_tab("/quilts/{id}")
    tab.click(button)
    cora.send(Server.curating.discard(id, told: 1))
    wait(5s)
    expect question(tab) == []
      and tab.is_visible("There's no such quilt. It may have been discarded.")
  })
}

test "the rest is sewn once, and announced once, whatever the network does" {
  set_time_limit(3m)
  play(() => {
    Scene { ann, id, .. } = new_scene().with_diamond_begun()
    tab = ann.open_tab("/quilts/{id}")
    tab.click(button)
    tab.set_network(each(:lost_request(1), :lost_reply(1), :repeat(5s)))
    tab.click("Sew 3 patches")

    // She may close the dialog while her page is still trying.
    if each(false, true) { tab.press("escape") }
    var announced = List<List<Text>>()
    for _ in 0..45 {
      if announced.last() != messages(tab) { announced.push(messages(tab)) }
      wait(1s)
    }

    expect announced.flat_map(it => it) == [success]
    expect tab.texts(css(".totals dd")) == ["4 of 36", "1", "24"]
  })
}

test "the rest is sewn on a phone, where nothing runs off the side" {
  set_time_limit(3m)
  play(() => {
    Scene { ann, id, .. } = new_scene().with_diamond_begun()
    tab = phone_of("Ann", "/quilts/{id}")
    for target in [button, "Go back", button, "Sew 3 patches"] {
      tab.tap(target)
      expect not tab.overflows_horizontally(css("html, dialog, .sketches ul"))
      if target == button { expect out_of_view(tab, [css("dialog")]) == [] }
    }

    expect messages(tab) == [success] and left_for(ann, id) == 9
  })
}

test "the rest is sewn with the keyboard alone, and the focus stays with the sketches" {
  set_time_limit(3m)
  play(() => {
    Scene { ann, id, .. } = new_scene().with_diamond_begun()
    tab = ann.open_tab("/quilts/{id}")
    tab_to(tab, "tab", button)
    for key in ["enter", "escape"] { tab.press(key) }
    expect tab.is_focused(button) and left_for(ann, id) == 12

    tab.press("enter")
    expect tab.is_focused("Go back")
    for key in ["tab", "enter"] { tab.press(key) }
    expect messages(tab) == [success] and tab.is_focused(css(".sketches"))
  })
}
