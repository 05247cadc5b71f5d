// A cutting board, which holds several shapes and remembers every blade.

import ../exact/plane { Point }
import ./board_edges { name_strokes }
import ./board_pieces { BoardPiece }
import ./nearby { split_into_runs, strokes_in }
import ./polygon { Polygon }

pub type Board {
  pub readonly shapes: List<Polygon>,
  pub readonly blades: List<List<Point>>,
  pub readonly pieces: List<BoardPiece>,  // What all the blades separate together, shape by shape.
}

// The shapes may touch or overlap, since each is cut on its own.
pub fn Board.new(take shapes: List<Polygon>) -> Board {
  pieces = List.filled_by(shapes.size, at => BoardPiece.whole(shapes[at], at))
  Board { shapes, blades: [], pieces }
}

// Adds a blade, which may be any list of points.
pub fn Board.add(edit self, take blade: List<Point>) { @add_all([blade]) }

// Adds any number of blades as one addition, so each parent is a piece from before all of them.
pub fn Board.add_all(edit self, take blades: List<List<Point>>) {
  first = @blades.size
  @blades.append(blades)
  runs = split_into_runs(name_strokes(@blades, first))

  parents = replace(edit @pieces, [])
  for at, parent in take parents {
    strokes = strokes_in(parent.bounds, runs)
    @pieces.append(parent.cut(at, strokes))
  }

  @pieces.sort_with((a, b) => a.goes_before(b))
}
