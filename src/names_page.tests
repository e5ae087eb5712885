// Names that are written from right to left, or that hide such a character, through the page.
//
// A test can't measure where a word is drawn. So these look for the two characters between which a
// browser lays out text in its own direction, with no effect on the rest of the line.
import test_tabs { css, role }
import server/scenarios
import ./account { signed_in }
import ./main { play }
import ./names { rename }
import ./sewing { sew_all, sew_one }
import ./sketching { circle }

with scenarios, test_tabs

const sarah = "שרה"
const muhammad = "محمد"

fn apart(name: Str) -> Text { "\u{2068}{name}\u{2069}" }

test "a name doesn't turn round the points or the address beside it" {
  play(() => {
    (ann, bo, dee, id) = circle(12)
    sew_one(bo, id, 0, 1, "L%I")
    sew_all([ann], id, ["aL/I", "aI%L aI/L"])
    (tab, office) = (dee.open_tab("/quilts/{id}"), signed_in("cora").open_tab("/people"))
    for (anns, shown, bos) in [
      (sarah, apart(sarah), muhammad),
      ("Ann", "Ann", "Bo 1\u{200f}"),
      ("Ann", "Ann", "Bo\u{61c}"),
    ] {
      rename(ann, anns)
      rename(bo, bos)
      for page in [tab, office] { page.reload() }
      tab.click(role(:tab, "Patterns"))
      expect tab.texts(css(".patterns small")) == ["{shown} +18 and {apart(bos)} +6"]
      expect office.has_text(css("main ul"), "{shown} (ann@example.com)")
      expect office.has_text(css("main ul"), "{apart(bos)} (bo@example.com)")
    }
  })
}
