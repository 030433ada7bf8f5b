// A counting sort, for very many items with small keys.

// `order` has the items' indexes in order of key, and `ends[key]` is how many have that key or
// less.
pub data Sorted { order: List<u32>, ends: List<u32> }

pub spec fn Sorted.sorts(self, keys: [u16]) -> Bool {
  every key, end in @ends {
    end <= @order.size
      and (every place in 0..end { @order[place] < keys.size and keys[@order[place]] <= key })
      and every item, own in keys {
        if own <= key {
          any place in 0..end { @order[place] == item }
        }
      }
  }
}

spec fn below(keys: [u16], limit: Int) -> Int { keys.count(key => key < limit) }
spec fn equal(keys: [u16], wanted: Int) -> Int { keys.count(key => key == wanted) }

proof fn below_next(keys: [u16], key: Int) {
  claim below(keys, key + 1) == below(keys, key) + equal(keys, key)
}

// Every key has to be under `key_count`.
pub fn sort(keys: [u16], key_count: Size) -> Sorted {
  claim result.sorts(keys) and result.ends.size >= key_count

  // Each key's start moves up to its end as its items are placed.
  var next = starts(keys, key_count), order = List.filled(keys.size, u32(0))
  for item, key in keys {
    invariant every each, end in next { end == below(keys, each) + equal(keys[..item], each) }

    // No item overwrites an earlier one.
    invariant is_placed(keys, item, order, next)

    proof room_for(keys, item)
    order[next[key]] = u32(item)
    next[key] += 1
  }

  proof all_placed(keys, order, next)
  Sorted { order, ends: next }
}

fn starts(keys: [u16], key_count: Size) -> List<u32> {
  claim result.size == key_count + 1
  claim every key, start in result { start == below(keys, key) }

  var found = List.filled(key_count + 1, u32(0))
  for key in keys { found[Int(key) + 1] += 1 }

  for key in 1..found.size {
    invariant every each, count in found {
      count == if each < key { below(keys, each) } else { equal(keys, each - 1) }
    }

    found[key] += found[key - 1]
  }

  found
}

// The first `count` items are each in their key's part of `order`, which has no others.
spec fn is_placed(keys: [u16], count: Int, order: [u32], next: [u32]) -> Bool {
  0 <= count <= keys.size
    and (every key, end in next {
      end <= order.size and every place in below(keys, key)..end {
        order[place] < keys.size and keys[order[place]] == key
      }
    })
    and every item in 0..count {
      keys[item] < next.size
        and any place in below(keys, keys[item])..next[keys[item]] { order[place] == item }
    }
}

// An item's place is in no other key's part.
proof fn room_for(keys: [u16], item: Int) {
  require 0 <= item < keys.size

  spec place = below(keys, keys[item]) + equal(keys[..item], keys[item])
  claim place < keys.size
  claim every key: Size {
    if key != keys[item] {
      place < below(keys, key) or below(keys, key) + equal(keys[..item], key) <= place
    }
  } by {
    below_next(keys, key)
  }
}

proof fn all_placed(keys: [u16], order: [u32], ends: [u32]) {
  require is_placed(keys, keys.size, order, ends)
  require every key, end in ends { end == below(keys, key) + equal(keys, key) }

  claim Sorted { order, ends }.sorts(keys)

  prove every key, end in ends { end == below(keys, key + 1) }
}
