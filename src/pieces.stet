// The pieces to weave on one warp, as --length gives them.
import ./fraction { Fraction }

const max_pieces = 1000

pub type PieceCount = Int where 1 <= it <= max_pieces

// Pieces in a row that are alike. The length is each one's after washing, without hems or fringe.
pub data Group { count: PieceCount, length: Fraction }

// The groups are in weaving order.
pub data Groups { groups: List<Group> }

pub type Pieces = Groups
  where it.groups.all(group => not group.length.is_zero()), "has to be more than 0"

pub Groups is Shown, FromText {
  misfit = "has to be a number with no sign or unit, such as 12, 12.5 or '12 1/2', or up to 1000 pieces, such as 4x28+60"

  fn text(self) -> Text {
    @groups.map(group => "{group.count}x{group.length}").join("+")
  }

  // Reads 28, 4x28 or 4x28+60.
  fn read(text: Str) -> Groups? {
    claim terminates

    var groups = List<Group>(), total = 0
    for written in text.split('+').list() {
      group = try read_group(written)
      total += group.count
      if total > max_pieces { return none }
      groups.push(group)
    }

    Groups { groups }
  }
}

fn read_group(text: Str) -> Group? {
  (count, some(length)) = text.cut('x')
    else return Group { count: 1, length: try Fraction.read(text) }

  Group { count: try PieceCount.of(try count.parse_digits(10)), length: try Fraction.read(length) }
}
