// Plays generated games on the server, beside plain lists of what has been sewn and sketched. This
// covers what lies between the proofs: the routes, the basket, the lists of quilts, and a restart.
import server/scenarios { kill, start, TestClient, wait }
import ../share/designs { Design }
import ../share/drawings { Drawing }
import ../share/grids { Block, design, Grid, Piece, Space }
import ../share/history { grid_of }
import ../share/patterns { Pattern, would_finish, would_finish_in_order }
import ../share/symmetry { seen_by_eye }
import ./account
import ./helpers/accounts { joined }
import ./helpers/quilting { binding_of, left_for, sew_all, small_plan, start_quilt }
import ./main { play }
import ./quilts
import ./sewing
import ./sketching

with scenarios

const names: List<Text> = ["Ann", "Bo", "Cy"]
const allowance = 3

// There are few choices, so that blocks are often finished and symmetric.
type Three = Int where 0 <= it < 3
type Five = Int where 0 <= it < 5

type Move =
  | sew(who: Three, row: Three, column: Three, look: Three)
  | pin(who: Three, block: Five, looks: [Three; 9])
  | take_down(who: Three)
  | sew_the_rest(who: Three)
  | sleep
  | crash
  | bind

// The top, left and size of each block in the nine spaces.
const blocks = [(0, 0, 2), (0, 1, 2), (1, 0, 2), (1, 1, 2), (0, 0, 3)]

fn design_of(look: Three) -> Design { design(["L", "I", "L/I"][look]) }

data Sewn { space: Space, piece: Piece, day: Int }  // A piece has its quilter's name for an id.
data Pinned { id: Text, author: Text, drawing: Drawing, worth: Int }

// `endings` has a line for each sketch that a patch has ended.
data Model {
  sewn: List<Sewn> = [],
  open: List<Pinned> = [],
  endings: List<Text> = [],
  day: Int = 0,
  is_bound: Bool = false,
}

fn Model.left_for(self, name: Str) -> Int {
  allowance - @sewn.count(it => it.piece.quilter_id == name and it.day == @day)
}

// This looks at every block of the finished picture, and not at the order of sewing.
fn Model.points_for(self, name: Str) -> Int {
  grid: Grid = Map.of(@sewn, it => (it.space, it.piece))
  var points = 0
  for (top, left, size) in blocks {
    pieces = @sewn
      .filter(it => 0 <= it.space.row - top < size and 0 <= it.space.column - left < size)
      .map(it => it.piece)
    own = pieces.count(piece => piece.quilter_id == name)
    if pieces.size < size * size or own == pieces.size { continue }
    colors = Set.of(pieces.flat_map(piece => [piece.design.upper, piece.design.lower]))
    points += own
      * if colors.size == 1 { 1 } else { seen_by_eye(grid, Block { top, left, size }).size }
  }

  points
}

fn sew_in_both(edit model: Model, member: TestClient, id: Str, space: Space, piece: Piece) {
  sewing = Server.sewing.sew(id, space, piece.design)
  is_taken = model.sewn.any(it => it.space == space)
  if model.is_bound or is_taken or model.left_for(piece.quilter_id) == 0 {
    expect member.send(sewing) fails e and e.kind is :invalid
    return
  }

  own_piece = Piece { ..piece, quilter_id: member.send(Server.account.my_id()) }
  preview = would_finish(grid_of(member.send(Server.quilts.one(id)).history), space, own_piece)
  expect member.send(sewing) == preview
  add_to(edit model, space, piece)
}

// They follow the newest sketch, and the model sews one patch at a time for as long as it may.
fn sew_the_rest_in_both(edit model: Model, member: TestClient, id: Str, name: Str) {
  sketch = copy (model.open.last() else return)
  sewing = Server.sewing.sew_the_rest(id, sketch.id, 12)
  if model.left_for(name) == 0 {
    expect member.send(sewing) fails e and e.kind is :invalid
    return
  }

  before = grid_of(member.send(Server.quilts.one(id)).history)
  quilter_id = member.send(Server.account.my_id())
  var grid = copy before, pieces = List<(Space, Piece)>(), one_by_one = List<List<Pattern>>()
  for i in 0..9 {
    space = Space { row: i / 3, column: i % 3 }
    drawn = sketch.drawing.designs.get(space) else continue
    if grid.has(space) or model.left_for(name) == 0 { continue }
    piece = Piece { design: drawn, quilter_id }
    one_by_one.push(would_finish(grid, space, piece))
    pieces.push((space, piece))
    grid[space] = piece
    add_to(edit model, space, Piece { ..piece, quilter_id: name })
  }

  sewn = member.send(sewing)
  expect sewn.patches == pieces.size and sewn.patterns == one_by_one.flat_map(it => it)
  expect sewn.patterns == would_finish_in_order(before, pieces)
  expect member.send(Server.quilts.one(id)).history[before.size..].map(it => it.patterns)
    == one_by_one
}

fn add_to(edit model: Model, space: Space, piece: Piece) {
  model.sewn.push(Sewn { space, piece, day: model.day })

  // This looks at the whole of each sketch, and not just at the new patch.
  for sketch in replace(edit model.open, []) {
    designs = sketch.drawing.designs
    inside = model.sewn.filter(it => designs.has(it.space))
    if inside.any(it => designs.get(it.space) != it.piece.design) {
      model.endings.push("{model.sewn.size} spoiled {sketch.author}")
    } else if inside.size == designs.size {
      model.endings.push("{model.sewn.size} finished {sketch.author}")
    } else {
      model.open.push(sketch)
    }
  }
}

fn pin_in_both(edit model: Model, member: TestClient, id: Str, author: Str, drawing: Drawing) {
  Drawing { block, designs } = drawing
  grid: Grid =
    Map.of(designs.map((space, it) => (space, Piece { design: it, quilter_id: "" })), it => it)
  symmetries = seen_by_eye(grid, block).size
  inside = model.sewn.filter(it => designs.has(it.space))
  is_refused = model.is_bound
    or symmetries == 0
    or inside.any(it => designs.get(it.space) != it.piece.design)
    or inside.size == designs.size
    or model.open.any(other => other.drawing.block == block)
    or model.open.any(
      other => other.drawing.designs.any(
        (space, it) => designs.has(space) and designs.get(space) != it
      )
    )
    or model.open.count(other => other.author == author) == 2

  pinning = Server.sketching.pin(id, drawing)
  if is_refused {
    expect member.send(pinning) fails e and e.kind is :invalid
    return
  }

  colors = Set.of(designs.values().flat_map(it => [it.upper, it.lower]))
  worth = designs.size * if colors.size == 1 { 1 } else { symmetries }
  model.open.push(Pinned { id: member.send(pinning), author, drawing, worth })
}

// They try the oldest sketch, which may not be theirs.
fn take_down_in_both(edit model: Model, member: TestClient, id: Str, name: Str) {
  oldest = model.open.first() else return
  taking_down = Server.sketching.take_down(id, oldest.id)
  if oldest.author == name {
    member.send(taking_down)
    _ = model.open.remove(0)
  } else {
    expect member.send(taking_down) fails e and e.kind is :forbidden
  }
}

fn compare(model: Model, members: [TestClient], id: Str) {
  expect members.map(member => left_for(member, id)) == names.map(name => model.left_for(name))

  quilt = members[0].send(Server.quilts.one(id))
  expect quilt.sketches.reversed().map(it => (it.id, Text(it.author), it.block, it.worth))
    == model.open.map(it => (it.id, it.author, it.drawing.block, it.worth))
  expect quilt.sketched == Map.of(
    model.open.flat_map(it => it.drawing.designs.map((space, drawn) => (space, drawn))),
    it => it,
  )

  history = quilt.history
  expect history.flat_map(
    it => it.sketches.map(ended => "{it.number} {ended.outcome.name} {ended.author}")
  ) == model.endings
  expect history.map(it => it.number) == List.filled_by(model.sewn.size, i => i + 1)
  expect history.map(it => (it.space, Piece { ..it.piece, quilter_id: Text(it.quilter) }))
    == model.sewn.map(it => (it.space, it.piece))

  open = members[0].send(Server.quilts.in_progress()).filter(it => it.id == id)
  bound = members[0].send(Server.quilts.gallery(none)).quilts
  expect (open.size, bound.size) == if model.is_bound { (0, 1) } else { (1, 0) }
  summary = (open + bound)[0]
  expect summary.pieces == history.map(it => (it.space, it.piece))
  expect names.map(
    name => summary.standings.filter(it => Text(it.name) == name).sum(it => it.points)
  ) == names.map(name => model.points_for(name))
}

// Returns each person's points.
fn play_game(moves: [Move]) -> List<Int> {
  (cora, members) = (joined("Cora", :curator), names.map(name => joined(name)))
  [id, other_id] =
    ["Spring", "Fall"].map(title => start_quilt(cora, title, small_plan(allowance))) else never

  // Nothing in another quilt may make a difference.
  sew_all(members, other_id, ["aC bC", "cC aC"])

  var model = Model {}
  for move in moves {
    match move {
      :sew(who, row, column, look) => {
        piece = Piece { design: design_of(look), quilter_id: names[who] }
        sew_in_both(edit model, members[who], id, Space { row, column }, piece)
      }
      :pin(who, which, looks) => {
        (top, left, size) = blocks[which]
        block = Block { top, left, size }
        designs = Map.of(block.spaces(), it => (it, design_of(looks[it.row * 3 + it.column])))
        pin_in_both(edit model, members[who], id, names[who], Drawing { block, designs })
      }
      :take_down(who) => take_down_in_both(edit model, members[who], id, names[who])
      :sew_the_rest(who) => sew_the_rest_in_both(edit model, members[who], id, names[who])
      :sleep => {
        wait(24h)
        model.day += 1
      }
      :crash => {
        kill()
        start([])
      }
      :bind => if model.is_bound or model.sewn.is_empty() {
        expect cora.send(binding_of(id, model.sewn.size)) fails e and e.kind is :invalid
      } else {
        if not model.open.is_empty() {
          expect cora.send(binding_of(id, model.sewn.size, told: model.open.size - 1)) fails e
            and e.kind is :invalid
          compare(model, members, id)
        }

        cora.send(binding_of(id, model.sewn.size, told: model.open.size))
        model.is_bound = true
        model.open = []
      }
    }

    compare(model, members, id)
  }

  names.map(name => model.points_for(name))
}

// Each round is for one space of nine, and they're taken in the order of `when`.
data Round { when: u8, who: Three, look: Three, before: Interruption, sketching: Sketching }
type Interruption = nothing | night | crash | rival(Three) | follower(Three)

// A sketch shows either what the rounds will sew, or plain linen.
type Sketching = nothing | plan(Five) | linen(Five) | take_down

test "the server agrees with plain lists of patches and sketches" (rounds: [Round; 9]) {
  set_time_limit(3m)
  var moves = List<Move>(), planned: [Three; 9] = [0; 9]
  for i, round in rounds { planned[i] = round.look }
  for i in List.filled_by(9, i => i).sorted_by(i => rounds[i].when) {
    Round { who, look, before, sketching, .. } = rounds[i]
    match sketching {
      :nothing => {}
      :plan(block) => moves.push(:pin(who, block, planned))
      :linen(block) => moves.push(:pin(who, block, [0; 9]))
      :take_down => moves.push(:take_down(who))
    }

    match before {
      :nothing => {}
      :night => moves.push(:sleep)
      :crash => moves.push(:crash)
      :follower(other) => moves.push(:sew_the_rest(other))
      :rival(other) => moves.push(:sew(other, i / 3, i % 3, 0))
    }

    moves.push(:sew(who, i / 3, i % 3, look))
  }

  play(() => _ = play_game(moves + [:bind, :sleep] + moves[moves.size - 1..]))
}

test "the model and the server both give the points that were worked out by hand" {
  // Each person sews a row of linen, but Bo's has indigo in the middle. The whole has six
  // symmetries, and each quarter of it has one.
  moves = List.filled_by(9, i => Move.sew(i / 3, i / 3, i % 3, if i == 4 { 1 } else { 0 }))
  play(() => {
    // The first two sketches are finished, and the third is refused. None changes the points.
    looks: [Three; 9] = [0, 0, 0, 0, 1, 0, 0, 0, 0]
    sketches: List<Move> = [:pin(0, 4, looks), :pin(0, 0, looks), :pin(0, 1, looks)]
    expect play_game([Move.bind] + sketches[..each(0, 3)] + moves) == [18 + 4, 18 + 8, 18 + 4]
  })
}

test "three people who each sew the rest of a sketch get the same points as they would by hand" {
  // This is the picture above, and an allowance lasts for just one row of it.
  looks: [Three; 9] = [0, 0, 0, 0, 1, 0, 0, 0, 0]
  moves: List<Move> = [:pin(0, 0, looks), :pin(0, 4, looks)]
  followers = [0, 0, 1, 2].map(who => Move.sew_the_rest(who))
  play(() => {
    expect play_game(moves + followers) == [18 + 4, 18 + 8, 18 + 4]
  })
}
