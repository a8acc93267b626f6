// What a filter holds, as a function of the rows that it has taken. This isn't a second version of
// the arithmetic, which the tests have. It calls the real stages, to say what each of them is
// given.
part of window

// Each row, less the first.
spec fn centered(groups: [Group], width: Size) -> [Group] {
  require width > 0

  range_list(0, groups.size).map(at => difference(groups[at], groups[at % width]))
}

spec fn holds_last(block: [Group], groups: [Group], count: Int) -> Bool {
  0 <= count <= min(block.size, groups.size)
    and identical(block[..count], groups[groups.size - count..])
}

spec fn cleared(width: Size) -> List<Sums> { range_list(0, width).map(_ => no_sums) }

const no_sums = Sums { series: List.filled(filter_samples - 1, [0.0; lanes]) }

spec fn are_sums_of(sums: [Sums], blocks: [Group], stride: Size, width: Size) -> Bool {
  sums_of(blocks, stride, width) is some(it) and identical(sums, it)
}

// Like the functions below, this is none only where the code would panic.
spec fn signal_of_rows(groups: [Group], stride: Size, width: Size, layout: Layout) -> Signal? {
  if not (0 < width <= groups.size) { return none }

  // A window's last row begins a block, which it only fills if a block is one row.
  (rows, last) = (centered(groups, width), groups.size - width)
  sums = try sums_of(if stride == 1 { rows } else { rows[..last] }, stride, width)
  if sums.size <= Size.max_items() { signal_from(sums, layout) } else { none }
}

spec fn sums_of(blocks: [Group], stride: Size, width: Size) -> List<Sums>? {
  decreases blocks.size

  if not (0 < stride * width <= blocks.size) { return cleared(width) }
  last = blocks.size - stride * width
  sums = try sums_of(blocks[..last], stride, width)
  block = blocks[last..]
  if sums.size <= Size.max_items() and block.size <= Size.max_items() {
    with_block(sums, block, try weights_for(stride))
  } else {
    none
  }
}

fn weights_for(stride: Size) -> Weights? { Weights.of(stride) }

fn with_block(take sums: List<Sums>, block: [Group], weights: Weights) -> List<Sums>? {
  add_block(block, weights, edit sums)
  sums
}

fn signal_from(take sums: List<Sums>, layout: Layout) -> Signal? { signal_of(edit sums, layout) }
