// Sorts items into groups by their keys.

// The items are the numbers below `group_of.size`. Groups are in the order of their first items.
pub type Partition {
  pub readonly groups: List<List<Size>> = [],
  pub readonly group_of: List<Size> = [],
}
  // Each item is in its own group once, and in no other.
  claim every group in @group_of { group < @groups.size }
  claim every group, items in @groups {
    not items.is_empty()
      and every item in items { item < @group_of.size and @group_of[item] == group }
  }
  claim every group, items in @groups {
    every item, own in @group_of {
      items.count(each => each == item) == if own == group { 1 } else { 0 }
    }
  }

// Adds the next item to a group, or to a new one if `group` is the number of groups.
fn Partition.add(edit self, group: Size) {
  require group <= @groups.size
  claim @group_of == old @group_of + [group]
  claim @groups.size == max((old @groups).size, group + 1)

  item = @group_of.size
  if group == @groups.size { @groups.push([item]) } else { @groups[group].push(item) }
  @group_of.push(group)
}

pub fn by_key<K: Key + Copy + Owned>(keys: [K]) -> Partition {
  claim result.group_of.size == keys.size
  claim every one in 0..keys.size, other in 0..keys.size {
    (result.group_of[one] == result.group_of[other]) == (keys[one] == keys[other])
  }

  var partition = Partition {}, groups = Map<K, Size>()
  for at, key in keys {
    invariant partition.group_of.size == at
    invariant every _, group in groups { group < partition.groups.size }
    invariant every done in 0..at { groups.get(keys[done]) == partition.group_of[done] }
    invariant every one, group in groups {
      every other, same in groups {
        if group == same { one == other }
      }
    }

    partition.add(groups.get_or_insert(key, partition.groups.size))
  }

  partition
}

expect by_key([7, 8, 7]).groups == [[0, 2], [1]]
