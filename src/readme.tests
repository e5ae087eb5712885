// Follows "Your first quilt" in README.md. Change that if this has to change.
import test_tabs { css, open_tab, wait }
import server/scenarios { checkpoint }
import ./helpers/accounts { mailed_code }
import ./helpers/tabs { sign_in_by_form, space_at }
import ./main { play }

test "a newcomer gets from signing in to a bound quilt" with scenarios, test_tabs {
  play(() => {
    (you, since) = (open_tab("/"), checkpoint())
    sign_in_by_form(you, "admin", "a-password")
    you.click("People")
    you.type("Their name", "Ann")
    you.type("Their email", "ann@example.com")
    you.click("Invite")

    ann = open_tab("/reset#{mailed_code("ann", since)}", browser: "private")
    ann.type("Password", "another-password")
    for target in ["Set password", "Sign in with it"] { ann.click(target) }
    sign_in_by_form(ann, "ann", "another-password")

    for target in ["On the frame", "Start a quilt"] { you.click(target) }
    you.type("Title", "Spring")
    for target in ["Put it on the frame", "Plain square", "Cherry"] { you.click(target) }
    for space in [space_at(1, 1), space_at(1, 2), space_at(2, 1)] {
      for target in [space, "Sew it in"] { you.click(target) }
    }

    expect you.is_visible("0 of 3 left today")
    wait(3s)
    for target in ["Spring", "Plain square", "Cherry", space_at(2, 2), "Sew it in"] {
      ann.click(target)
    }

    expect ann.is_visible("You finished 1 pattern worth 4 points, 1 of them yours!")
    expect ann.count(css(".outline")) == 1

    wait(3s)
    for target in ["Bind the quilt", "Bind it"] { you.click(target) }
    expect you.has_text(css(".quilt-label"), "Top score: Admin, with 3 points")
    you.click("Gallery")
    expect you.is_visible("Spring")
  })
}
