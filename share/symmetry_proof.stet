// Why comparing edges tells whether a picture is symmetric. A space's diagonals cut it into four
// quarters. Each has the color of the edge that it touches, and goes wherever that edge goes.
part of symmetry

proof fn edges_decide_the_picture(grid: Grid, block: Block, symmetry: Symmetry) {
  claim is_symmetric(grid, block, symmetry) == looks_same(grid, block, symmetry)

  if is_symmetric(grid, block, symmetry) {
    prove every row in block.top..block.top + block.size {
      every column in block.left..block.left + block.size {
        matches_image(grid, block, symmetry, Space { row, column })
      }
    } by {
      edges_match(grid, block, symmetry, Space { row, column })
    }
  }

  if looks_same(grid, block, symmetry) {
    prove every dot: Dot {
      every image: Dot {
        if block.covers(dot.space) and lands_on(symmetry, block, dot, image) {
          color(grid, dot) is not none and color(grid, dot) == color(grid, image)
        }
      }
    } by {
      dots_match(grid, block, symmetry, dot, image)
    }
  }
}

// ## From the picture to the edges

proof fn edges_match(grid: Grid, block: Block, symmetry: Symmetry, space: Space) {
  require block.covers(space), is_symmetric(grid, block, symmetry)
  claim matches_image(grid, block, symmetry, space)

  edge_matches(grid, block, symmetry, space, :top)
  edge_matches(grid, block, symmetry, space, :right)
  edge_matches(grid, block, symmetry, space, :bottom)
  edge_matches(grid, block, symmetry, space, :left)  // Three would do, as they fix the fourth.
}

proof fn edge_matches(grid: Grid, block: Block, symmetry: Symmetry, space: Space, edge: Edge) {
  require block.covers(space), is_symmetric(grid, block, symmetry)
  claim grid.has(space)
  claim grid.get(space)?.design.along(edge)
    == grid.get(moved_space(symmetry, block, space))?.design.along(moved_edge(symmetry, edge))

  moves_match_geometry(symmetry, block, space, edge)
}

pub proof fn moves_match_geometry(symmetry: Symmetry, block: Block, space: Space, edge: Edge) {
  require block.covers(space)
  claim lands_on(
    symmetry,
    block,
    dot_near(space, edge),
    dot_near(moved_space(symmetry, block, space), moved_edge(symmetry, edge)),
  )
}

spec fn dot_near(space: Space, edge: Edge) -> Dot {
  claim result.space == space and nearest_edge(result) == edge

  match edge {
    :top => Dot { space, x: 0, y: 50 }
    :right => Dot { space, x: 50, y: 0 }
    :bottom => Dot { space, x: 0, y: -50 }
    :left => Dot { space, x: -50, y: 0 }
  }
}

// ## From the edges to the picture

proof fn dots_match(grid: Grid, block: Block, symmetry: Symmetry, dot: Dot, image: Dot) {
  require block.covers(dot.space), lands_on(symmetry, block, dot, image)
  require looks_same(grid, block, symmetry)
  claim color(grid, dot) is not none and color(grid, dot) == color(grid, image)

  dots_follow_edges(symmetry, block, dot, image)
}

proof fn dots_follow_edges(symmetry: Symmetry, block: Block, dot: Dot, image: Dot) {
  require block.covers(dot.space), lands_on(symmetry, block, dot, image)
  claim image.space == moved_space(symmetry, block, dot.space)
  claim nearest_edge(image) == moved_edge(symmetry, nearest_edge(dot))
}

spec fn nearest_edge(dot: Dot) -> Edge {
  match (dot.y > dot.x, dot.y > -dot.x) {
    (true, true) => :top
    (false, true) => :right
    (false, false) => :bottom
    (true, false) => :left
  }
}

// ## What a symmetry depends on

pub proof fn symmetries_are_local(one: Grid, other: Grid, block: Block, symmetry: Symmetry) {
  require every space: Space {
    if block.covers(space) { one.get(space) == other.get(space) }
  }

  claim is_symmetric(one, block, symmetry) == is_symmetric(other, block, symmetry)
}
