// Decides which groups' shapes enter the library.

// `groups` has the group behind each of the library's shapes. `shapes` has each group's shape, or
// none if its mark is coded on its own.
pub data Selection { groups: List<Int>, shapes: List<Int?> }

// `sizes` has the number of marks in each group.
pub fn select(sizes: [Int]) -> Selection {
  // Each shape is that of a group with at least two marks.
  claim every shape, group in result.groups {
    0 <= group < sizes.size and sizes[group] >= 2 and result.shapes[group] == shape
  }

  // A group with two marks or more has a shape of its own.
  claim result.shapes.size == sizes.size
  claim every group, choice in result.shapes {
    if choice is some(shape) {
      0 <= shape < result.groups.size and result.groups[shape] == group
    } else {
      sizes[group] < 2
    }
  }

  var groups = List<Int>(), shapes = List<Int?>()
  for group, size in sizes {
    if size < 2 {
      shapes.push(none)
    } else {
      shapes.push(groups.size)
      groups.push(group)
    }
  }

  Selection { groups, shapes }
}

expect select([2, 1, 3, 0]) == Selection { groups: [0, 2], shapes: [0, none, 1, none] }
expect select([]) == Selection { groups: [], shapes: [] }
