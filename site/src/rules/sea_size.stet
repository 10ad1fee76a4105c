// The size of the sea as a guide feels it, which is from every wave that has passed so far.
import ./waves { Wave }

// What README.md means by the sea's size: the average height of the highest third of these waves.
// The third is rounded up, and the average down.
pub spec fn size_of(passed: [Wave]) -> Int {
  opaque
  if passed.is_empty() { return 0 }
  third = passed.size.ceil_div(3)
  passed.map(wave => wave.height).sorted()[passed.size - third..].sum().floor_div(third)
}

// Each size is the sea's as the wave at that index ends.
pub spec fn are_sizes_of(sizes: [Int], all: [Wave]) -> Bool {
  sizes.size == all.size and every i, size in sizes { size == size_of(all[..i + 1]) }
}

pub fn after_each(all: [Wave]) -> List<Int> {
  claim are_sizes_of(result, all)

  var sizes = List<Int>(), heights = Heights {}
  for index, wave in all {
    invariant is_permutation(heights.items(), all[..index].map(it => it.height))

    heights.add(wave.height)
    proof gives_the_size(heights, all[..index + 1])
    sizes.push(heights.total.floor_div(heights.highest.size))
  }

  sizes
}

// Sorting afresh at every wave would be too slow for a long record, so two heaps keep the highest
// third apart from the rest. The heights nearest the divide are at their tops.
type Heights { highest: Heap<Int> = Heap(), rest: Heap<Int> = Heap(), total: Int = 0 }
  claim is_heap(@highest.items(), is_lower) and is_heap(@rest.items(), is_higher)
  claim @highest.size == (@highest.size + @rest.size).ceil_div(3)
  claim are_below(@rest.items(), @highest.items())
  claim @total == @highest.items().sum()

spec fn Heights.items(self) -> [Int] { @rest.items() + @highest.items() }

spec fn are_below(lows: [Int], highs: [Int]) -> Bool {
  every low in lows {
    every high in highs { low <= high }
  }
}

fn Heights.add(edit self, height: Int) {
  claim is_permutation(@items(), (old self).items() + [height])

  @highest.push(height, is_lower)
  lowest = @highest.pop(is_lower) else panic("one was just added")
  @rest.push(lowest, is_higher)
  @total += height - lowest
  prove are_below(@rest.items(), @highest.items())

  if @highest.size * 3 < @highest.size + @rest.size {
    next = @rest.pop(is_higher) else panic("one was just added")
    @highest.push(next, is_lower)
    @total += next
  }
}

fn is_lower(one: Int, other: Int) -> Bool { one < other }

fn is_higher(one: Int, other: Int) -> Bool { one > other }

proof fn gives_the_size(heights: Heights, passed: [Wave]) {
  require 0 < passed.size <= Size.max_items()
  require is_permutation(heights.items(), passed.map(wave => wave.height))

  claim heights.highest.size > 0
  claim heights.total.floor_div(heights.highest.size) == size_of(passed)

  sorting_keeps_them_apart(
    heights.rest.items(),
    heights.highest.items(),
    passed.map(wave => wave.height),
  )
}

proof fn sorting_keeps_them_apart(lows: [Int], highs: [Int], all: [Int]) {
  require are_below(lows, highs) and is_permutation(lows + highs, all)
  require all.size <= Size.max_items()

  claim all.size == lows.size + highs.size
  claim all.sorted()[lows.size..].sum() == highs.sum()

  prove lows.sorted() + highs.sorted() == all.sorted()
  prove all.sorted()[lows.size..] == highs.sorted()
  prove highs.sorted().sum() == highs.sum()
}
