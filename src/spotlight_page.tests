// Showing a sketch, a pattern or a quilter on the quilt, while the lists change.
import test_tabs { BrowserTab, css, role, wait }
import server/scenarios
import ../share/drawings { diamond }
import ./helpers/quilting { binding_of, newest_sketch, pin_one, pinning, sew_all, sew_one }
import ./helpers/scenes { new_scene, Scene }
import ./helpers/tabs { space_at }
import ./main { play }
import ./sketching

with scenarios, test_tabs

const the_sketch = "Show Dee's 2×2 at row 1, column 1"
const the_diamond = "Show the 2×2 at row 1, column 1"

// The cherry block is finished by patch 4 and the diamond by patch 8. Patch 9 is Dee's only one.
fn replay_of_two_patterns() -> BrowserTab {
  Scene { cora, ann, dee, id, .. } = new_scene().with_cherry_block().with_diamond_begun()
  sew_all([ann], id, ["aL/I", "aI%L aI/L"])
  sew_one(dee, id, 6, 6)
  cora.send(binding_of(id, 9))
  ann.open_tab("/quilts/{id}")
}

// What's over the patches. An outline is given by its top row, counted from 1.
fn marks(tab: BrowserTab) -> List<Text> {
  var found = List<Text>()
  if tab.count(css(".board .shade")) > 0 { found.push("fading") }
  if tab.count(css(".board .sign, .board .gap")) > 0 { found.push("symmetry") }
  for row in 1..=5 {
    for _ in 0..tab.count(css(".outline .thread[y='{row * 40 - 37}']")) {
      found.push("outline {row}")
    }
  }

  found
}

test "the fading goes when the rest of the sketch that's shown is sewn" {
  play(() => {
    Scene { ann, id, .. } = new_scene().with_cherry_block().with_diamond_begun()
    tab = ann.open_tab("/quilts/{id}")
    tab.click(the_sketch)
    expect marks(tab) == ["fading"]
    for target in ["Sew the rest of Dee's 2×2 at row 1, column 1", "Sew 3 patches"] {
      tab.click(target)
    }

    expect marks(tab) == ["outline 1", "outline 4"]
    expect tab.texts(css("tbody tr")) == ["1 A Ann 5 2 20", "2 B Bo 3 2 8"]
  })
}

test "drawing ends the fading, and closing the drawing leaves nothing pointed out" {
  play(() => {
    Scene { ann, id, .. } = new_scene().with_cherry_block()
    tab = ann.open_tab("/quilts/{id}")
    tab.click("Show Bo's patches")
    expect marks(tab) == ["fading"]

    // What's faded now is all that's outside her drawing.
    tab.click("Sketch a block")
    expect marks(tab) == ["fading", "outline 4"] and tab.count(css(".board .shade")) == 1
    expect tab.attribute("Show Bo's patches", "aria-pressed") == "false"
    for target in ["Journal", "Find patch 1"] { tab.click(target) }
    expect tab.has_text(css(".patch-label"), "Row 4, column 1 was sewn by Ann")

    tab.click("Close")
    expect marks(tab) == ["outline 4"]
    expect tab.count(css(".board [aria-selected=true], .patch-label")) == 0
  })
}

type Event = spoiled | taken_down | followed

test "a sketch stays shown until someone spoils it or takes it down" {
  set_time_limit(3m)
  play(() => {
    Scene { ann, bo, dee, id, .. } = new_scene().with_cherry_block().with_diamond_begun()
    (tab, event) = (ann.open_tab("/quilts/{id}"), each(Event.all))
    tab.click(the_sketch)
    match event {
      :spoiled => sew_one(bo, id, 1, 1, "C")
      :taken_down => dee.send(Server.sketching.take_down(id, newest_sketch(dee, id)))
      :followed => sew_one(bo, id, 1, 1, "L/I")
    }

    wait(3s)
    expect marks(tab) == [if event == :followed { "fading" } else { "outline 4" }]
  })
}

test "a pattern stays shown until the replay is wound back past it" {
  play(() => {
    tab = replay_of_two_patterns()
    for target in [role(:tab, "Patterns"), the_diamond] { tab.click(target) }
    tab.type("Patches shown", "8")
    expect marks(tab) == ["fading", "symmetry"]
    tab.type("Patches shown", "5")
    expect marks(tab) == ["outline 4"]
    tab.type("Patches shown", "9")
    expect marks(tab) == ["outline 1", "outline 4"]
  })
}

test "a quilter stays shown until the replay is wound back past their first patch" {
  play(() => {
    tab = replay_of_two_patterns()
    tab.click("Show Dee's patches")
    expect marks(tab) == ["fading"]
    tab.type("Patches shown", "8")
    expect marks(tab) == ["outline 1", "outline 4"]
  })
}

// ## The quilt is faded just while there's a button to turn that off

// The labels of the buttons that show something, in the list that's open.
fn pictures(tab: BrowserTab) -> List<Text> {
  rows = tab.count(css(".ledger :is(li, tbody tr) .plain"))
  List.filled_by(rows, i => tab.name_of(css(".ledger :is(li, tbody tr):nth-child({i + 1}) .plain")))
}

test "whatever is shown at one point of a replay is shown at another just if it's listed there" {
  set_time_limit(3m)
  play(() => {
    // This has more patterns than their list shows at first.
    Scene { cora, ann, bo, dee, id, .. } = new_scene()
    sew_all([ann, bo, dee], id, ["aL aL aL aL", "bL bL bL bL", "aL aL aL aL", "cL cL cL cL"])
    cora.send(binding_of(id, 16))
    (tab, list) = (ann.open_tab("/quilts/{id}"), each("Scores", "Patterns"))
    tab.click(role(:tab, list))
    stops = [0, 6, 11, 16]
    var listed = Map<Int, List<Text>>()
    for stop in stops {
      tab.type("Patches shown", "{stop}")
      listed[stop] = pictures(tab)
    }

    for start, choices in listed {
      for picture in choices {
        for end in stops {
          tab.type("Patches shown", "{start}")
          tab.click(picture)
          tab.type("Patches shown", "{end}")
          is_there = end >= start or listed.get(end)?.has(picture) == true
          expect marks(tab).has("fading") == is_there and pictures(tab).has(picture) == is_there
          tab.click(space_at(6, 6))
        }
      }
    }
  })
}

test "a sketch is shown while it's listed, whatever becomes of others, even in its place" {
  play(() => {
    Scene { ann, bo, dee, id, .. } = new_scene().with_cherry_block().with_diamond_begun()
    tab = ann.open_tab("/quilts/{id}")
    tab.click(the_sketch)
    other = bo.send(pinning(id, diamond, 1, 4))
    wait(3s)
    bo.send(Server.sketching.take_down(id, other))
    wait(3s)
    expect marks(tab) == ["fading"]

    // Her page hears of both at once.
    tab.set_network(:offline)
    dee.send(Server.sketching.take_down(id, newest_sketch(dee, id)))
    pin_one(bo, id, diamond)
    tab.set_network(:ok)
    wait(10s)
    expect marks(tab) == ["outline 4"] and tab.is_visible("Show Bo's 2×2 at row 1, column 1")
  })
}
