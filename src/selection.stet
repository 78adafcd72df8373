// Decides which groups' shapes enter the library.

// `groups` has the group behind each of the library's shapes. `choices` has each mark's shape, or
// none if the mark is coded on its own.
pub data Selection { groups: List<Int>, choices: List<u32?> }

// `labels` has each mark's group.
pub fn select(labels: [u32], group_count: Size) -> Selection {
  require group_count <= 1 << 32

  // At least two marks use each shape.
  claim every shape in 0..result.groups.size {
    result.choices.count(choice => choice is some(n) and n == shape) >= 2
  }

  // A mark is coded on its own if it's alone in its group, and otherwise uses its group's shape.
  claim result.choices.size == labels.size
  claim every mark, choice in result.choices {
    if choice is some(shape) {
      shape < result.groups.size and result.groups[shape] == labels[mark]
    } else {
      uses_of(labels, labels[mark]) < 2
    }
  }

  groups = recurring_groups(labels, group_count)
  shapes = shapes_by_group(groups, group_count)
  var choices = List<u32?>()
  for mark, label in labels {
    invariant every shape in 0..groups.size {
      choices.count(choice => choice is some(n) and n == shape)
        >= uses_of(labels[..mark], groups[shape])
    }

    choices.push(shapes[label])
  }

  Selection { groups, choices }
}

spec fn uses_of(labels: [u32], group: Int) -> Int { labels.count(label => label == group) }

// Returns the groups that have two marks or more. The largest come first, since a shape with a low
// number is cheaper to name.
fn recurring_groups(labels: [u32], group_count: Size) -> List<Int> {
  claim result.size <= group_count
  claim every group in result { 0 <= group < group_count and uses_of(labels, group) >= 2 }
  claim every group in 0..group_count {
    if uses_of(labels, group) >= 2 { result.has(group) }
  }

  claim every i in 0..result.size {
    every j in 0..i { result[i] != result[j] }
  }

  var uses = List.filled(group_count, 0)
  for mark, label in labels {
    invariant every group in 0..group_count { uses[group] == uses_of(labels[..mark], group) }

    uses[label] += 1
  }

  var groups = List.filled_by(group_count, group => group).filter(group => uses[group] >= 2)
  groups.sort_by_int(group => -uses[group])
  groups
}

// Returns each group's position in `groups`.
fn shapes_by_group(groups: [Int], group_count: Size) -> List<u32?> {
  proved require every i in 0..groups.size {
    every j in 0..i { groups[i] != groups[j] }
  }

  claim result.size == group_count
  claim every shape, group in groups {
    0 <= group < group_count and result[group] is some(n) and n == shape
  }

  claim every group, found in result {
    if found is some(shape) { shape < groups.size and groups[shape] == group }
  }

  var shapes = List<u32?>.filled(group_count, none)
  for shape, group in groups { shapes[group] = u32(shape) }

  shapes
}

expect select([0, 1, 2, 2, 0, 2], 4) == Selection { groups: [2, 0], choices: [1, none, 0, 0, 1, 0] }
expect select([], 0) == Selection { groups: [], choices: [] }
