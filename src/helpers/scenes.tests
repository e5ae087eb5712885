// Where most tests begin. A test takes what it needs, as in `Scene { ann, id, .. } = new_scene()`.
import server/scenarios { TestClient }
import ../../share/drawings { diamond }
import ../../share/plans { Plan }
import ./accounts { invited_by, signed_in }
import ./quilting { pin_one, sew_all, sew_one, small_plan, square_plan, start_quilt }

// An admin, the curator Cora, three members, and the id of "Spring", a quilt that Cora has started.
pub data Scene {
  admin: TestClient,
  cora: TestClient,
  ann: TestClient,
  bo: TestClient,
  dee: TestClient,
  id: Text,
}

// The quilt is empty.
pub fn new_scene(plan: Plan = square_plan()) -> Scene {
  admin = signed_in("admin")
  cora = invited_by(admin, "Cora", :curator)
  [ann, bo, dee] = ["Ann", "Bo", "Dee"].map(name => invited_by(admin, name)) else never
  id = start_quilt(cora, "Spring", plan)
  Scene { admin, cora, ann, bo, dee, id }
}

// A small quilt with two patterns. A diamond has earned Ann 18 points and Bo 6, and a mirror to its
// right has earned Ann 1 and Bo 3. Dee's patch is in neither.
pub fn scene_under_way() -> Scene {
  scene = new_scene(small_plan(allowance: 4))
  sew_all([scene.ann, scene.bo, scene.dee], scene.id, [
    ". aL/I aL%I bC", ". aI%L bI/L bC", "", "cC",
  ])
  scene
}

// Dee pins the diamond at (1, 1), and Bo sews its top right.
pub fn Scene.with_diamond_begun(self) -> Scene {
  pin_one(@dee, @id, diamond)
  sew_one(@bo, @id, 1, 2, "L%I")
  self
}

// Ann and Bo sew a plain cherry 2 by 2 at (4, 1), starting with Ann's patch there.
pub fn Scene.with_cherry_block(self) -> Scene {
  sew_all([@ann, @bo], @id, ["", "", "", "aC bC", "aC bC"])
  self
}
