// Joins each layer's strands into the long pieces that they're woven with.
import ./cutting { Cane }
import ./loops { Loop }
import ./mesh { Layer }
import ./seat { HoleId, Seat }
import ./weave { Strand, Weave }

// These are in millimetres.
pub type Length = Int where 1 <= it <= 100_000
pub type Rail = Int where 0 <= it <= 200
pub type Tail = Int where 0 <= it <= 1000

// How long a cane is, how thick the rail is, and how much is spare at each end of a piece.
pub data Sizes { length: Length, rail: Rail, tail: Tail }

// A strand's holes, in the order that it's woven.
pub data Pass { from: HoleId, to: HoleId }

// There's a loop between each pass and the next. `cut` is in millimetres.
pub data Piece { layer: Layer, passes: List<Pass>, loops: List<Loop>, cut: Int }

// A piece's place in the list. People are shown numbers that start at 1.
pub type PieceId = Size

pub data Routing { sizes: Sizes, pieces: List<Piece>, canes: List<Cane> }

pub fn Routing.layer(self, layer: Layer) -> List<(PieceId, Piece)> {
  var found = List<(PieceId, Piece)>()
  for id, piece in @pieces {
    if piece.layer == layer { found.push((id, piece)) }
  }

  found
}

// `least` is the shortest cane that would do for the whole seat.
pub data TooShort { least: Int }

pub fn route(woven: Weave, sizes: Sizes) -> Routing {
  longest = woven.strands.map(strand => cut_alone(woven.chair, sizes, strand)).max()
  if longest is some(least) and least > sizes.length { fail TooShort { least } }

  var pieces = List<Piece>()
  for layer in Layer.all {
    pieces.append(route_layer(woven.chair, sizes, woven.layer(layer)))
  }

  Routing { sizes, pieces, canes: cutting.plan(pieces.map(piece => piece.cut), sizes.length) }
}

fn route_layer(chair: Seat, sizes: Sizes, strands: [Strand]) -> List<Piece> {
  var pieces = List<Piece>(), done = 0
  while done < strands.size {
    as_printed = longest_piece(chair, sizes, strands[done..], false)
    reversed = longest_piece(chair, sizes, strands[done..], true)
    piece = if reversed.passes.size > as_printed.passes.size { reversed } else { as_printed }
    done += piece.passes.size
    pieces.push(piece)
  }

  pieces
}

// Takes the first of the strands, and as many more as it can.
fn longest_piece(chair: Seat, sizes: Sizes, strands: [Strand], starts_reversed: Bool) -> Piece {
  var piece = Piece {
    layer: strands[0].layer,
    passes: [pass_along(strands[0], starts_reversed)],
    loops: [],
    cut: cut_alone(chair, sizes, strands[0]),
  }

  for at in 1..strands.size {
    pass = pass_along(strands[at], starts_reversed == (at % 2 == 0))
    link = loops.between(chair, piece.passes[at - 1].to, pass.from) else break
    cut = piece.cut + link.length(chair) + cane_for(chair, sizes, strands[at])
    if cut > sizes.length { break }
    piece.passes.push(pass)
    piece.loops.push(link)
    piece.cut = cut
  }

  piece
}

fn pass_along(strand: Strand, is_reversed: Bool) -> Pass {
  if is_reversed { return Pass { from: strand.to, to: strand.from } }
  Pass { from: strand.from, to: strand.to }
}

// Up through the rail, across the seat, and down through the rail.
fn cane_for(chair: Seat, sizes: Sizes, strand: Strand) -> Int {
  chair.mm_between(strand.from, strand.to) + 2 * sizes.rail
}

fn cut_alone(chair: Seat, sizes: Sizes, strand: Strand) -> Int {
  cane_for(chair, sizes, strand) + 2 * sizes.tail
}
