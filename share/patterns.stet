// Which blocks score, and for whom. The server scores with this, and the page previews with it.
import ./designs { Cut }
import ./fabrics { Fabric }
import ./grids { Block, blocks_around, Grid, Piece, Space }
import ./symmetry { is_symmetric, symmetries_are_local, symmetries_of, Symmetry }

// `shares` has the number of patches that each contributor sewed, by their id, and each of those
// earns `rate` points.
pub data Pattern { block: Block, symmetries: List<Symmetry>, rate: Int, shares: Map<Text, Int> }
  where shares.size >= 2 and symmetries.size >= 1

pub fn Pattern.points_for(self, quilter_id: Str) -> Int {
  claim result == if @shares.get(quilter_id) is some(patches) { patches * @rate } else { 0 }

  @rate * (@shares.get(quilter_id) else 0)
}

pub fn Pattern.points(self) -> Int { @rate * @shares.values().sum() }

// The rule of the game, which the code below is proved to follow.
pub spec fn deserves_to_score(grid: Grid, block: Block) -> Bool {
  opaque

  is_full = every space: Space {
    if block.covers(space) { grid.has(space) }
  }

  has_symmetry = any symmetry: Symmetry { is_symmetric(grid, block, symmetry) }
  is_full and has_symmetry and is_shared(grid, block)
}

spec fn is_shared(grid: Grid, block: Block) -> Bool {
  any one: Text {
    any other: Text {
      one != other and contributed(grid, block, one) and contributed(grid, block, other)
    }
  }
}

spec fn contributed(grid: Grid, block: Block, quilter_id: Text) -> Bool {
  any space: Space {
    block.covers(space) and grid.get(space)?.quilter_id == quilter_id
  }
}

// What a pattern has to say about its block. Each patch earns its quilter a point for each
// symmetry, or just one point in a block of one color.
pub spec fn is_scored_fairly(grid: Grid, pattern: Pattern) -> Bool {
  opaque

  block = pattern.block
  symmetries = Symmetry.all.filter(symmetry => is_symmetric(grid, block, symmetry))
  pattern.symmetries == symmetries
    and pattern.rate == (if has_one_color(grid, block) { 1 } else { symmetries.size })
    and every id: Text {
      pattern.shares.has(id) == contributed(grid, block, id)
        and (pattern.shares.get(id) else 0) == patches_by(grid, block, id)
    }
}

pub spec fn is_pattern_in(grid: Grid, block: Block, pattern: Pattern) -> Bool {
  pattern.block == block and deserves_to_score(grid, block) and is_scored_fairly(grid, pattern)
}

spec fn has_one_color(grid: Grid, block: Block) -> Bool {
  any fabric: Fabric {
    every space: Space {
      design = grid.get(space)?.design
      if block.covers(space) { design?.upper == fabric and design?.lower == fabric }
    }
  }
}

spec fn patches_by(grid: Grid, block: Block, quilter_id: Text) -> Int {
  block.spaces().count(space => grid.get(space)?.quilter_id == quilter_id)
}

// The patterns that the patch in this space is part of, smallest first. If it has only just been
// sewn, they're all new, since none of those blocks was finished without it.
pub fn patterns_around(grid: Grid, space: Space) -> List<Pattern> {
  claim every pattern in result {
    pattern.block.covers(space) and deserves_to_score(grid, pattern.block)
  }

  claim every pattern in result { is_scored_fairly(grid, pattern) }
  claim every pattern in result { identical(pattern_in(grid, pattern.block), some(pattern)) }
  claim result.all_distinct(pattern => pattern.block)

  claim every block: Block {
    if block.covers(space) and deserves_to_score(grid, block) {
      result.any(pattern => pattern.block == block)
    }
  }

  var found = List<Pattern>()
  blocks = blocks_around(space)
  for done, block in blocks {
    invariant every pattern in found {
      any i in 0..done { blocks[i] == pattern.block }
    }

    invariant every i in 0..done {
      if deserves_to_score(grid, blocks[i]) { found.any(pattern => pattern.block == blocks[i]) }
    }

    if pattern_in(grid, block) is some(pattern) { found.push(pattern) }
  }

  found
}

// What sewing this piece would score, which is nothing if the space is taken.
pub fn would_finish(grid: Grid, space: Space, piece: Piece) -> List<Pattern> {
  if grid.has(space) { return [] }
  var sewn = copy grid
  sewn[space] = piece
  patterns_around(sewn, space)
}

// What sewing these pieces into empty spaces would score, one after another.
pub fn would_finish_in_order(grid: Grid, pieces: [(Space, Piece)]) -> List<Pattern> {
  var sewn = copy grid, finished = List<Pattern>()
  for (space, piece) in pieces {
    sewn[space] = piece
    finished += patterns_around(sewn, space)
  }

  finished
}

pub fn pattern_in(grid: Grid, block: Block) -> Pattern? {
  claim (result is not none) == deserves_to_score(grid, block)
  claim if result is some(pattern) { pattern.block == block and is_scored_fairly(grid, pattern) }
  claim every fair: Pattern {
    if is_pattern_in(grid, block, fair) { result == fair }
  } by {
    if result is some(pattern) { a_block_has_one_pattern(grid, pattern, fair) }
  }

  // Nobody who helped goes without points, and nobody else gets any.
  claim if result is some(pattern) {
    every id: Text { (pattern.points_for(id) > 0) == contributed(grid, block, id) }
  }

  // No patch is left out or counted twice, and none earns more than six points.
  claim if result is some(pattern) {
    1 <= pattern.rate <= 6 and pattern.points() == pattern.rate * (block.size * block.size)
  }

  if not block.is_finished(grid) { return none }
  symmetries = symmetries_of(grid, block)
  if symmetries.is_empty() { return none }
  shares = shares_of(grid, block)
  if shares.size < 2 { return none }

  // A block of one color has every symmetry, without anyone having tried.
  rate = if is_one_color(grid, block) { 1 } else { symmetries.size }
  Pattern { block, symmetries, rate, shares }
}

pub spec fn score_alike(one: Grid, other: Grid, block: Block) -> Bool {
  deserves_to_score(one, block) == deserves_to_score(other, block) and every pattern: Pattern {
    is_pattern_in(one, block, pattern) == is_pattern_in(other, block, pattern)
  }
}

// What's sewn outside a block makes no difference to it.
pub proof fn patterns_are_local(one: Grid, other: Grid, block: Block) {
  require every space: Space {
    if block.covers(space) { one.get(space) == other.get(space) }
  }

  claim score_alike(one, other, block)

  prove every symmetry: Symmetry {
    is_symmetric(one, block, symmetry) == is_symmetric(other, block, symmetry)
  } by {
    symmetries_are_local(one, other, block, symmetry)
  }

  prove every id: Text { contributed(one, block, id) == contributed(other, block, id) }
  prove every id: Text { patches_by(one, block, id) == patches_by(other, block, id) }
  prove has_one_color(one, block) == has_one_color(other, block)
}

proof fn a_block_has_one_pattern(grid: Grid, one: Pattern, other: Pattern) {
  require one.block == other.block, is_scored_fairly(grid, one), is_scored_fairly(grid, other)
  claim one == other

  prove every id: Text { one.shares.get(id) == other.shares.get(id) }
}

fn shares_of(grid: Grid, block: Block) -> Map<Text, Int> {
  claim every id: Text { result.has(id) == contributed(grid, block, id) }
  claim every _, count in result { count > 0 }
  claim (result.size >= 2) == is_shared(grid, block)
  claim every id: Text { (result.get(id) else 0) == patches_by(grid, block, id) }
  claim if block.is_finished(grid) { result.values().sum() == block.size * block.size }

  var shares = Map<Text, Int>()
  spaces = block.spaces()
  for done, space in spaces {
    invariant every id: Text {
      shares.has(id) == (any i in 0..done { grid.get(spaces[i])?.quilter_id == id })
    }

    invariant every id: Text {
      (shares.get(id) else 0) == spaces[..done].count(it => grid.get(it)?.quilter_id == id)
    }

    invariant if block.is_finished(grid) { shares.values().sum() == done }

    if grid.get(space) is some(piece) { shares.get_or_insert(piece.quilter_id, 0) += 1 }
  }

  prove if shares.size >= 2 {
    contributed(grid, block, shares.keys()[0]) and contributed(grid, block, shares.keys()[1])
  }

  shares
}

fn is_one_color(grid: Grid, block: Block) -> Bool {
  claim result == has_one_color(grid, block)

  corner = grid.get(Space { row: block.top, column: block.left })?.design
  corner?.cut == Cut.plain and block.spaces().all(space => grid.get(space)?.design == corner)
}
