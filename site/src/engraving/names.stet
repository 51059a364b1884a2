// How wide each note's name may be, so that it stays clear of its neighbors.

// A name that's centered on `x`. All the lengths here can be in any one unit.
pub data Name { x: Int, width: Int }

// Two names have room if they're at least `least` apart. Others are narrowed until they're `wanted`
// apart.
pub data Gaps { least: Int, wanted: Int } where least <= wanted

pub fn fitted_widths(names: [Name], gaps: Gaps) -> List<Int> {
  claim result.size == names.size

  // No name comes too near the next.
  claim every i in 1..names.size {
    are_apart(names[i - 1].x, result[i - 1], names[i].x, result[i], gaps.least)
  }

  // A name that has room on both sides keeps its width, and none is stretched.
  claim every i, name in names {
    result[i] <= name.width
      and if has_room_before(names, i, gaps.least) and has_room_before(names, i + 1, gaps.least) {
        result[i] == name.width
      }
  }

  // No name is crushed: it keeps its width, or else all of its own share of the space on one side.
  claim every i, name in names {
    result[i] == name.width
      or (i > 0 and result[i] >= name.x - names[i - 1].x - gaps.wanted)
      or (i + 1 < names.size and result[i] >= names[i + 1].x - name.x - gaps.wanted)
  }

  List.filled_by(names.size, i => {
    name = names[i]
    on_left = if i > 0 {
      width_beside(name, names[i - 1], name.x - names[i - 1].x, gaps)
    } else {
      name.width
    }

    on_right = if i + 1 < names.size {
      width_beside(name, names[i + 1], names[i + 1].x - name.x, gaps)
    } else {
      name.width
    }

    min(on_left, on_right)
  })
}

// Two crowded names get equal shares, unless one needs less, and then the other has the rest.
fn width_beside(name: Name, other: Name, distance: Int, gaps: Gaps) -> Int {
  if name.width + other.width <= 2 * (distance - gaps.least) { return name.width }
  share = distance - gaps.wanted
  min(name.width, max(share, 2 * share - other.width))
}

// From the right edge of one name to the left edge of the next, doubled so that nothing is rounded.
spec fn are_apart(left_x: Int, left_width: Int, right_x: Int, right_width: Int, gap: Int) -> Bool {
  (2 * right_x - right_width) - (2 * left_x + left_width) >= 2 * gap
}

spec fn has_room_before(names: [Name], i: Int, gap: Int) -> Bool {
  if 0 < i < names.size {
    are_apart(names[i - 1].x, names[i - 1].width, names[i].x, names[i].width, gap)
  } else {
    true
  }
}
