// What the screens share, through the page.
import calls { Edit, Seen }
import test_tabs { BrowserTab, css, open_tab, role, wait }
import server/scenarios
import ../share/drawings { diamond }
import ../share/grids { at, design }
import ./account
import ./curating
import ./helpers/accounts { id_of, joined, rename, signed_in }
import ./helpers/quilting {
  binding_of, pin_one, sew_all, six_color_plan, small_plan, start_quilt, start_with_a_patch,
}
import ./helpers/scenes { new_scene, Scene }
import ./helpers/tabs { out_of_view, phone_of, space_at }
import ./main { play }
import ./people
import ./sewing

with scenarios, test_tabs

test "the first link in the header leads back to the open quilts" {
  play(() => {
    Scene { ann, id, .. } = new_scene(small_plan())
    tab = ann.open_tab("/quilts/{id}")
    tab.click("On the frame")
    expect tab.address() == "/" and tab.texts(css("nav [aria-current]")) == ["On the frame"]
    tab.click("Gallery")
    expect tab.texts(css("nav [aria-current]")) == ["Gallery"]
  })
}

// An address with a hole that doesn't fit still compiles, and only fails when it's clicked.
test "every link on every screen leads to a screen" {
  set_time_limit(3m)
  play(() => {
    admin = signed_in("admin")
    (open, bound) = (start_with_a_patch(admin, "Spring"), start_with_a_patch(admin, "Fall"))
    admin.send(binding_of(bound, 1))
    screens: List<Text> = [
      "/",
      "/gallery",
      "/guide",
      "/people",
      "/account",
      "/start",
      "/quilts/{open}",
      "/quilts/{bound}",
    ]

    follow_links(admin.open_tab("/"), screens + ["/nowhere"], screens)
    lobby: List<Text> = ["/", "/forgot-password", "/reset"]
    follow_links(open_tab("/", browser: "visitor"), lobby, lobby)
  })
}

fn follow_links(tab: BrowserTab, starts: [Text], screens: [Text]) {
  for start in starts {
    tab.visit(start)
    links = tab.texts(css("a"))
    expect not links.is_empty()
    for text in links {
      link = css("a", text: text)
      address = tab.attribute(link, "href")
      tab.click(link)
      expect tab.address() == address and screens.has(tab.address())
      tab.visit(start)
    }
  }
}

// These tests measure the page, so they run in Chromium.
test "a curator's long name doesn't make a quilt wider than a phone" {
  set_time_limit(3m)
  play(() => {
    admin = signed_in("admin")
    _ = admin.send(Server.account.rename(Edit.of("Admin", "W".repeat(100))))
    id = start_with_a_patch(admin, "Spring")
    tab = admin.open_tab("/quilts/{id}")
    tab.resize(390, 800)
    expect not tab.overflows_horizontally(css("html"))
  })
}

test "on a tablet, a curator's name leaves the link to the People screen clear" {
  set_time_limit(3m)
  play(() => {
    cora = joined("Cora", :curator)
    rename(cora, "Cora Fitzgerald")
    tab = cora.open_tab("/")
    tab.resize(820, 1180)
    expect not tab.bounding_box("People").overlaps(tab.bounding_box("Your account"))
    tab.click("People")
    expect tab.address() == "/people"
  })
}

// What's wrong with the top bar at this width. It measures every link and button that's there.
fn faults_in_bar(tab: BrowserTab, width: Int) -> List<Text> {
  tab.resize(width, 1180)
  controls = css(".shell > header :is(a, button)")
  (bar, boxes) = (tab.bounding_box(css(".shell > header")), tab.bounding_boxes(controls))
  var faults = List<Text>()
  if tab.overflows_horizontally(controls) { faults.push("{width}: one spills out of its box") }
  for i, box in boxes {
    if box.x < 0.0 or box.x + box.width > F64(width) { faults.push("{width}: {i} is off the side") }
    if box.overlaps(bar) and box.height > bar.height {
      faults.push("{width}: {i} is taller than the bar")
    }

    if box.width < 24.0 { faults.push("{width}: {i} is too narrow to press") }
    if boxes[..i].any(other => other.overlaps(box)) { faults.push("{width}: {i} covers another") }
  }

  faults
}

test "nothing in the top bar covers anything or runs off the side, whatever the name and width" {
  set_time_limit(5m)
  play(() => {
    cora = joined("Cora", :curator)
    names: List<Text> = [
      "Cora Fitzgerald",
      "Christopher Montgomery",
      "W".repeat(100),
      "ש".repeat(100),
      "Cora",
    ]
    rename(cora, each(names))
    tab = if each(false, true) { phone_of("Cora", "/") } else { cora.open_tab("/") }
    widths = [390, 769, 820, 844, 900, 1024] + List.filled_by(31, i => 320 + 32 * i)
    expect widths.flat_map(width => faults_in_bar(tab, width)) == []
  })
}

test "each link in the top bar can be pressed at any width, beside the longest name" {
  set_time_limit(5m)
  play(() => {
    cora = joined("Cora", :curator)
    rename(cora, "W".repeat(100))
    tab = cora.open_tab("/")
    for width in [320, 390, 769, 820, 844, 900, 1024, 1280] {
      tab.resize(width, 1180)
      for (link, address) in [("People", "/people"), ("Your account", "/account")] {
        tab.click(link)
        expect tab.address() == address
      }
    }

    tab.resize(769, 1180)
    tab.click("Sign out")
    expect tab.is_visible("Sign in")
  })
}

test "every screen fits a phone, with the longest of everything that people can write" {
  set_time_limit(3m)
  play(() => {
    (admin, ann) = (signed_in("admin"), joined("Ann"))
    for (person, name, letter) in [(copy admin, "Admin", "W"), (ann, "Ann", "Ŵ")] {
      _ = person.send(Server.account.rename(Edit.of(name, letter.repeat(100))))
    }

    [empty, full] =
      [0, 1].map(_ => start_quilt(admin, "W".repeat(60), small_plan(allowance: 12))) else never
    pin_one(ann, empty, diamond)
    pin_one(ann, full, ["L L", "L L"], 3, 4)
    pin_one(ann, full, diamond)
    for i in 0..20 {
      (member, space) = (if i % 2 == 0 { admin } else { ann }, at(1 + i / 5, 1 + i % 5))
      _ = member.send(Server.sewing.sew(full, space, design("L"), "W".repeat(140)))
    }

    tab = admin.open_tab("/")
    tab.resize(390, 800)
    var too_wide = too_wide_on(tab, "/quilts/{empty}", ["Discard"])
    corner = space_at(1, 1)
    for clicks in [[corner, "Cherry", "Sew it in"], ["Sketch a block", "Pin it", "Close"]] {
      too_wide += too_wide_on(tab, "/quilts/{empty}", clicks)
    }

    for text in ["Take down", "Sew the rest"] {
      too_wide += too_wide_on(tab, "/quilts/{empty}", [css("button", text: text)])
    }

    too_wide += too_wide_on(tab, "/quilts/{full}", ["Journal", "Find patch 1", "Bind the quilt"])
    admin.send(Server.curating.bind(full, Seen.of(20), "W".repeat(200)))
    too_wide += too_wide_on(tab, "/quilts/{full}", [role(:tab, "Patterns")])
    for screen in ["/", "/gallery", "/guide", "/people", "/account"] {
      too_wide += too_wide_on(tab, screen, [])
    }

    admin.send(Server.people.set_disabled(id_of(admin, "ann"), true))
    too_wide += too_wide_on(tab, "/people", ["Clear name of ann@example.com"])

    expect too_wide == []
  })
}

// Opens a screen and makes these clicks, and returns the steps after which something didn't fit.
fn too_wide_on(tab: BrowserTab, screen: Str, clicks: [Text]) -> List<Text> {
  var steps = List<Text>()
  tab.visit(screen)
  if tab.overflows_horizontally(css("html")) { steps.push(screen) }
  for target in clicks {
    tab.click(target)
    if tab.overflows_horizontally(css("html, dialog")) { steps.push(target) }
  }

  steps
}

test "on a phone, the longest forecast doesn't push the button out of view" {
  set_time_limit(3m)
  play(() => {
    Scene { ann, bo, id, .. } = new_scene(six_color_plan(16, 16))
    sew_all([ann, bo], id, [". bL bL", "bL bL aL", "aL aL bL"])
    pin_one(bo, id, ["L L", "L L"])
    tab = phone_of("Ann", "/quilts/{id}")
    for target in [space_at(1, 1), "Cherry"] { tab.click(target) }
    expect tab.is_visible(
      "Here it finishes 2 patterns worth 13 points, 5 of them yours. It differs from the sketch."
    )
    expect out_of_view(tab, [space_at(1, 1), css(".choices"), "Sew it in"]) == []
  })
}

test "on a phone, the chosen space, the picker and the button are in view together" {
  set_time_limit(3m)
  play(() => {
    columns = each(16, 4)
    Scene { ann, bo, id, .. } = new_scene(six_color_plan(16, columns))
    tab = phone_of("Ann", "/quilts/{id}")
    spaces: List<Text> = ["Row 1, column 1: empty", "Row 16, column {columns}: empty"]
    for space in spaces + spaces {
      tab.click(space)
      expect out_of_view(tab, [space, css(".choices"), "Sew it in"]) == []
    }

    // The news of one patch doesn't cover the button for the next, even if it takes two lines.
    sew_all([ann, bo], id, [". bL%I", "bI%L bI/L"])
    wait(3s)
    for target in [spaces[0], "Sew it in", "Row 1, column 3: empty"] { tab.click(target) }
    toast = tab.bounding_box(css(".toast", showing: "You finished"))
    expect not ["Sew it in", "Row 1, column 3: empty"].any(
      it => tab.bounding_box(it).overlaps(toast)
    )
  })
}
