import ../typesets { Type, integer, shape_type, tuple, union_of }
import ./memo { Answers, Memo }
import ./shapes { Shape }
import ./unions

with Memo = Answers {}

fn pair(first: Type, second: Int) -> Clause {
  Clause.of(Shape.tuple([first, integer(second)]), []) else panic("it's empty")
}

test "pieces are merged, whether or not they had to wait" {
  var pile = Pile { most_pieces: 100, most_shapes: 2 }
  for n in 0..each(2, most_merged_at_once, most_merged_at_once + 1, 100) {
    expect pile.add(pair(integer(n), n % 2))
  }

  expect pile.finish()?.size == 2
}

test "it gives up at one piece too many" {
  var pile = Pile { most_pieces: 100, most_shapes: 100 }
  for n in 0..100 { expect pile.add(pair(integer(n), 0)) }
  expect not pile.add(pair(integer(100), 0))
}

test "it gives up at once on pieces that are far too large" {
  large = union_of(List.filled_by(20, n => tuple([integer(n), integer(n)])))
  var pile = Pile { most_pieces: 100, most_shapes: 20 }
  expect not pile.add(pair(large, 0))
}

test "it gives up on pieces that were too large before the last ones merged" {
  most_shapes = each(49, 50)
  var pile = Pile { most_pieces: 100, most_shapes }
  for n in 0..50 { expect pile.add(pair(integer(n), n)) }
  for n in 0..50 { expect pile.add(pair(integer(n).complement(), n)) }
  expect pile.finish()?.size == if most_shapes == 50 { some(1) } else { none }
}

test "pieces merge just as they would in a union" (cells: List<u8>) {
  var pile = Pile { most_pieces: 64, most_shapes: 64 }, union = List<Clause>()
  for cell in Set.of(cells.map(cell => Int(cell) % 64)) {
    piece = pair(integer(cell / 8), cell % 8)
    expect pile.add(piece)
    unions.add(edit union, piece)
  }

  expect pile.finish() is some(merged) and descriptions(merged) == descriptions(union)
}

fn descriptions(pieces: [Clause]) -> List<Text> { pieces.map(piece => "{shape_type(piece.base)}") }
