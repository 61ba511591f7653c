// Finds what's usual among the windows or cycles around one of them.

// How many windows or cycles on each side have a say in what's usual.
pub const window_reach = 3
pub const cycle_reach = 7

// An item, and up to `reach` on each side of it.
pub fn neighbors<T>(items: [T], index: Size, reach: Size) -> [T] {
  require index < items.size

  items[max(index - reach, 0)..min(index + reach + 1, items.size)]
}

// As many as `neighbors` gives in the middle, even near an end.
pub inline fn nearest<T>(items: [T], index: Size, reach: Size) -> [T] {
  items[..min(max(index, reach) + reach + 1, items.size)].last_items(2 * reach + 1)
}

// As much of `reach` as there's room for on both sides of an item.
pub inline fn even_reach<T>(items: [T], index: Size, reach: Size) -> Size {
  require index < items.size

  min(reach, min(index, items.size - 1 - index))
}

// The upper median. With seven items it sorts by a network, which has no branches to guess.
pub inline fn median<T, V: Plain + Ordered>(items: [T], value_of: fn(T) -> V) -> V {
  require items.size > 0

  if items.size != 7 { return items.map(value_of).sorted()[items.size / 2] }
  var a = value_of(items[0]), b = value_of(items[1]), c = value_of(items[2]), d = value_of(items[3])
  var e = value_of(items[4]), f = value_of(items[5]), g = value_of(items[6])
  (a, f) = (min(a, f), max(a, f))
  (a, d) = (min(a, d), max(a, d))
  (b, g) = (min(b, g), max(b, g))
  (c, e) = (min(c, e), max(c, e))
  (d, f) = (min(d, f), max(d, f))
  (c, g) = (min(c, g), max(c, g))
  (b, d, e) = (max(a, b), min(max(c, d), g), min(e, f))
  min(max(min(b, e), d), max(b, e))
}
