// The pieces to weave on one warp, as --length gives them.
import ./fraction { Fraction }
import ./numerals { are_groups, count_value, is_read_as, length_value }

const max_pieces = 1000

pub type PieceCount = Int where 1 <= it <= max_pieces

// Pieces in a row that are alike. The length is each one's after washing, without hems or fringe.
pub data Group { count: PieceCount, length: Fraction }

// The groups are in weaving order.
pub data Groups { groups: List<Group> } where not groups.is_empty()

pub type Pieces = Groups
  where it.groups.all(group => not group.length.is_zero()), "has to be more than 0"

pub Groups is Shown, FromText {
  misfit = "has to be a number with no sign or unit, such as 12, 12.5 or '12 1/2', or up to 1000 pieces, such as 4x28+60"

  fn text(self) -> Text {
    @groups.map(group => "{group.count}x{group.length}").join("+")
  }

  // Reads 28, 4x28 or 4x28+60.
  fn read(text: Str) -> Groups? {
    spec parts = text.bytes.parts('+')

    claim terminates
    claim (result is not none) == are_groups(parts)
    claim if result is some(found) {
      found.groups.size == parts.size
        and every at, group in found.groups { is_written_as(group, parts[at]) }
    }

    var groups = List<Group>(), total = 0
    for at, written in text.split('+').list() {
      invariant groups.size == at and total <= max_pieces
      invariant total == parts[..at].sum(part => count_value(part) else 0)
      invariant every done, group in groups { is_written_as(group, parts[done]) }

      group = try read_group(written)
      total += group.count
      if total > max_pieces { return none }
      groups.push(group)
    }

    Groups { groups }
  }
}

spec fn is_written_as(group: Group, text: [u8]) -> Bool {
  count_value(text) is some(count)
    and count == group.count
    and is_read_as(group.length, length_value(text))
}

fn read_group(text: Str) -> Group? {
  claim if result is some(group) {
    is_written_as(group, text)
  } else {
    length_value(text) is none or not 1 <= (count_value(text) else 0) <= max_pieces
  }

  (count, some(length)) = text.cut('x')
    else return Group { count: 1, length: try Fraction.read(text) }

  Group { count: try PieceCount.of(try count.parse_digits(10)), length: try Fraction.read(length) }
}
