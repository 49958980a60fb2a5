// What the rules need of lists, beyond the prelude.

// Each of the items once, in sorted order.
pub fn distinct<T: Ordered + Equal + Copy + Owned>(items: [T]) -> List<T> {
  claim every item in items { result.has(item) }
  claim every item in result { items.has(item) }
  claim result.all_distinct(item => item)

  in_order = items.sorted()
  var kept = List<T>()
  for i, item in in_order {
    invariant every it in in_order[..i] { kept.has(it) }
    invariant kept.last() == in_order[..i].last()
    invariant every later in 0..kept.size {
      every sooner in 0..later { kept[sooner] < kept[later] }
    }

    if kept.last() != item { kept.push(item) }
  }

  kept
}
