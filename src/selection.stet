// Decides which groups' shapes enter the library.

// `groups` has the group behind each of the library's shapes. `choices` has each mark's shape, or
// none if the mark is coded on its own.
pub data Selection { groups: List<Int>, choices: List<u32?> }

// `labels` has each mark's group. The commonest shapes come first, since low numbers are cheaper.
pub fn select(labels: [u32], group_count: Size) -> Selection {
  require group_count <= 1 << 32, every label in labels { label < group_count }

  var uses = List.filled(group_count, 0)
  for label in labels { uses[label] += 1 }

  var groups = List.filled_by(group_count, group => group).filter(group => uses[group] >= 2)
  groups.sort_by_int(group => -uses[group])
  var shape_of_group = List<u32?>.filled(group_count, none)
  for shape, group in groups { shape_of_group[group] = u32(shape) }
  Selection { groups, choices: labels.map(label => shape_of_group[label]) }
}

expect select([0, 1, 2, 2, 0, 2], 4) == Selection { groups: [2, 0], choices: [1, none, 0, 0, 1, 0] }
expect select([], 0) == Selection { groups: [], choices: [] }
