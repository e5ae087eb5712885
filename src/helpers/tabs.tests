// Using the page, and reading it.
import test_tabs { BrowserTab, css, open_blank_tab }

pub fn sign_in_by_form(tab: BrowserTab, name: Str, password: Str) {
  tab.type("Email", "{name}@example.com")
  tab.type("Password", password)
  tab.click("Sign in")
}

// The button over a space, whatever is in it.
pub fn space_at(row: Int, column: Int) -> Text { css("#space-{row - 1}-{column - 1}") }

pub fn listed(tab: BrowserTab) -> List<Text> { tab.texts(css(".sketches li > div")) }

pub fn tab_to(tab: BrowserTab, key: Str, target: Str) {
  for _ in 0..40 {
    if tab.is_focused(target) { return }
    tab.press(key)
  }

  panic("the focus never got there")
}

// A touch screen makes the controls taller.
pub fn phone_of(name: Str, address: Str) -> BrowserTab {
  tab = open_blank_tab("phone")
  tab.add_touch_screen()
  tab.resize(390, 800)
  tab.visit(address)
  sign_in_by_form(tab, name, "a-password")
  tab
}

// Those of the targets that aren't wholly between a phone's bars.
pub fn out_of_view(tab: BrowserTab, targets: [Text]) -> List<Text> {
  (header, nav) = (tab.bounding_box(css(".shell > header")), tab.bounding_box(css("nav")))
  targets.filter(target => tab.bounding_boxes(target).any(box => {
    box.y < max(header.y + header.height, 0.0) or box.y + box.height > nav.y
  }))
}
