// Where tests begin.
import server/scenarios { TestClient }
import ../../share/plans { Plan, Title }
import ../curating
import ./accounts { curator, invited, joined, signed_in }
import ./quilting { sew_all, sew_one, small_plan }

// The admin, the curator Cora, and the members Ann and Bo.
pub fn team() -> (TestClient, TestClient, TestClient, TestClient) {
  (signed_in("admin"), invited("Cora", :curator).0, invited("Ann").0, invited("Bo").0)
}

// Returns the id of a quilt of 4 rows and 5 columns, which Cora has started.
pub fn new_quilt(allowance: Int = 3, time_zone: Str = "UTC") -> Text {
  curator("Cora").send(Server.curating.start("Spring", small_plan(allowance, time_zone)))
}

// Returns Ann, Bo and Dee, and the id of an empty 6 by 6 quilt that Cora has started.
pub fn circle(allowance: Int = 8) -> (TestClient, TestClient, TestClient, Text) {
  plan = Plan { ..small_plan(allowance), rows: 6, columns: 6 }
  id = curator("Cora").send(Server.curating.start("Spring", plan))
  (joined("Ann"), joined("Bo"), joined("Dee"), id)
}

// Returns the id of a new quilt that has one patch.
pub fn begun_by(cora: TestClient, title: Title = "Spring") -> Text {
  id = cora.send(Server.curating.start(title, small_plan()))
  sew_one(cora, id, 1, 1)
  id
}

// Ann, Bo and Cy, and a quilt with two patterns. A diamond has earned Ann 18 points and Bo 6, and a
// mirror to its right has earned Ann 1 and Bo 3. Cy's patch is in neither.
pub fn quilt_under_way() -> (List<TestClient>, Text) {
  (members, id) = (["Ann", "Bo", "Cy"].map(name => joined(name)), new_quilt(allowance: 4))
  sew_all(members, id, [". aL/I aL%I bC", ". aI%L bI/L bC", "", "cC"])
  (members, id)
}
