// The size of the sea as a guide feels it, which is from every wave that has passed so far.
import ./waves { Wave }

// What README.md means by the sea's size: the average height of the highest third of these waves.
// The third is rounded up, and the average down.
pub spec fn size_of(passed: [Wave]) -> Int {
  if passed.is_empty() { return 0 }
  third = passed.size.ceil_div(3)
  passed.map(wave => wave.height).sorted()[passed.size - third..].sum().floor_div(third)
}

// Each size is the sea's as the wave at that index ends.
pub spec fn are_sizes_of(sizes: [Int], all: [Wave]) -> Bool {
  sizes.size == all.size and every i, size in sizes { size == size_of(all[..i + 1]) }
}

// Sorting afresh at every wave would be too slow for a long record, so two heaps keep the highest
// third apart from the rest.
pub fn after_each(all: [Wave]) -> List<Int> {
  claim are_sizes_of(result, all)

  var sizes = List<Int>()
  var highest = Heap<Int>(), rest = Heap<Int>(), total = 0
  for index, wave in all {
    highest.push(wave.height, is_lower)
    lowest = highest.pop(is_lower) else panic("one was just added")
    rest.push(lowest, is_higher)
    total += wave.height - lowest

    if highest.size * 3 <= index {
      next = rest.pop(is_higher) else panic("one was just added")
      highest.push(next, is_lower)
      total += next
    }

    sizes.push(total.floor_div(highest.size))
  }

  sizes
}

fn is_lower(one: Int, other: Int) -> Bool { one < other }

fn is_higher(one: Int, other: Int) -> Bool { one > other }
