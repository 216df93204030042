// Joins each layer's strands into the long pieces that they're woven with.
import ./cutting { Cane }
import ./layers { Layer }
import ./loops { Loop }
import ./seat { HoleId, Seat }
import ./weave { Strand, Weave }

// These are in millimetres.
pub type Length = Int where 1 <= it <= 100_000
pub type Rail = Int where 0 <= it <= 200
pub type Tail = Int where 0 <= it <= 1000

// How long a cane is, how thick the rail is, and how much is spare at each end of a piece.
pub data Sizes { length: Length, rail: Rail, tail: Tail }

// A strand's holes, in the order that it's woven.
pub data Pass { from: HoleId, to: HoleId }

// There's a loop between each pass and the next. `cut` is in millimetres.
pub data Piece { layer: Layer, passes: List<Pass>, loops: List<Loop>, cut: Int }

// A piece's place in the list. People are shown numbers that start at 1.
pub type PieceId = Size

pub data Routing { sizes: Sizes, pieces: List<Piece>, canes: List<Cane> }

pub fn Routing.layer(self, layer: Layer) -> List<(PieceId, Piece)> {
  var found = List<(PieceId, Piece)>()
  for id, piece in @pieces {
    if piece.layer == layer { found.push((id, piece)) }
  }

  found
}

// `least` is the shortest cane that would do for the whole seat.
pub data TooShort { least: Int }

spec fn Pass.weaves(self, strand: Strand) -> Bool {
  (@from == strand.from and @to == strand.to) or (@from == strand.to and @to == strand.from)
}

// Whether there's one pass for each strand, in order, and no other.
spec fn weave_just(passes: [Pass], strands: [Strand]) -> Bool {
  passes.size == strands.size and every at in 0..passes.size { passes[at].weaves(strands[at]) }
}

spec fn all_passes(pieces: [Piece]) -> [Pass] { pieces.flat_map(piece => piece.passes) }

spec fn passes_of(pieces: [Piece], layer: Layer) -> [Pass] {
  all_passes(pieces.filter(piece => piece.layer == layer))
}

spec fn Piece.has_allowed_loops(self, chair: Seat) -> Bool {
  @passes.size == @loops.size + 1 and every at in 0..@loops.size {
    @loops[at].is_allowed(chair, @passes[at].to, @passes[at + 1].from)
  }
}

spec fn Piece.is_cut_right(self, chair: Seat, sizes: Sizes) -> Bool {
  @cut
    == @passes.sum(pass => chair.mm_between(pass.from, pass.to))
      + @loops.sum(link => link.length(chair))
      + 2 * sizes.rail * @passes.size
      + 2 * sizes.tail
}

pub fn route(woven: Weave, sizes: Sizes) -> Routing {
  // A layer's pieces weave each of its strands once, and nothing else.
  claim if succeeds {
    every layer in Layer.all {
      weave_just(passes_of(result.pieces, layer), woven.layer(layer))
    }
  }

  claim if succeeds {
    every piece in result.pieces {
      piece.has_allowed_loops(woven.chair) and piece.is_cut_right(woven.chair, sizes)
    }
  }

  // Every piece comes from exactly one cane, and no cane runs out.
  claim if succeeds { cutting.cut_each_once(result.canes, result.pieces.size) }
  claim if succeeds {
    every cane in result.canes {
      cane.is_enough(result.pieces.map(piece => piece.cut), sizes.length)
    }
  }

  // It only refuses a seat that has a strand too long for any piece.
  claim fails == any strand in woven.strands {
    woven.chair.mm_between(strand.from, strand.to) + 2 * sizes.rail + 2 * sizes.tail > sizes.length
  }

  longest = woven.strands.map(strand => cut_alone(woven.chair, sizes, strand)).max()
  if longest is some(least) and least > sizes.length { fail TooShort { least } }

  var pieces = List<Piece>()
  for done, layer in Layer.all {
    invariant every piece in pieces { Int(piece.layer) < done }
    invariant every other in Layer.all {
      if Int(other) < done { weave_just(passes_of(pieces, other), woven.layer(other)) }
    }

    added = route_layer(woven.chair, sizes, woven.layer(layer))
    prove every other in Layer.all {
      identical(
        passes_of(pieces + added, other),
        if other == layer { all_passes(added) } else { passes_of(pieces, other) },
      )
    } by {
      layers_keep_apart(pieces, added, layer, other)
    }

    pieces.append(added)
  }

  Routing { sizes, pieces, canes: cutting.plan(pieces.map(piece => piece.cut), sizes.length) }
}

proof fn layers_keep_apart(earlier: [Piece], added: [Piece], layer: Layer, other: Layer) {
  require every piece in earlier { piece.layer != layer }
  require every piece in added { piece.layer == layer }
  claim identical(
    passes_of(earlier + added, other),
    if other == layer { all_passes(added) } else { passes_of(earlier, other) },
  )

  // Picking a layer out of both lists is the same as picking it out of each.
  filter_join(earlier, added, piece => piece.layer == other)
}

fn route_layer(chair: Seat, sizes: Sizes, strands: [Strand]) -> List<Piece> {
  claim weave_just(all_passes(result), strands)
  claim every piece in result {
    piece.has_allowed_loops(chair) and piece.is_cut_right(chair, sizes)
  }

  claim every piece in result {
    any strand in strands { strand.layer == piece.layer }
  }

  var pieces = List<Piece>(), done = 0
  while done < strands.size {
    as_printed = longest_piece(chair, sizes, strands[done..], false)
    reversed = longest_piece(chair, sizes, strands[done..], true)
    piece = if reversed.passes.size > as_printed.passes.size { reversed } else { as_printed }
    done += piece.passes.size
    pieces.push(piece)
  }

  pieces
}

// Takes the first of the strands, and as many more as it can.
fn longest_piece(chair: Seat, sizes: Sizes, strands: [Strand], starts_reversed: Bool) -> Piece {
  require strands.size > 0
  claim result.passes.size <= strands.size
    and weave_just(result.passes, strands[..result.passes.size])
  claim result.has_allowed_loops(chair) and result.layer == strands[0].layer
  claim result.is_cut_right(chair, sizes)

  var piece = Piece {
    layer: strands[0].layer,
    passes: [pass_along(strands[0], starts_reversed)],
    loops: [],
    cut: cut_alone(chair, sizes, strands[0]),
  }

  for at in 1..strands.size {
    pass = pass_along(strands[at], starts_reversed == (at % 2 == 0))
    link = loops.between(chair, piece.passes[at - 1].to, pass.from) else break
    cut = piece.cut + link.length(chair) + cane_for(chair, sizes, strands[at])
    if cut > sizes.length { break }
    piece.passes.push(pass)
    piece.loops.push(link)
    piece.cut = cut
  }

  piece
}

fn pass_along(strand: Strand, is_reversed: Bool) -> Pass {
  if is_reversed { return Pass { from: strand.to, to: strand.from } }
  Pass { from: strand.from, to: strand.to }
}

// Up through the rail, across the seat, and down through the rail.
fn cane_for(chair: Seat, sizes: Sizes, strand: Strand) -> Int {
  chair.mm_between(strand.from, strand.to) + 2 * sizes.rail
}

fn cut_alone(chair: Seat, sizes: Sizes, strand: Strand) -> Int {
  cane_for(chair, sizes, strand) + 2 * sizes.tail
}
