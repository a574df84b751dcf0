import ../rules/study { Cell }

type Sizes = List<u16> where 1 <= it.size <= 8

// A drag starts on the axis, and can run off either end of it.
type Start = Int where 0 <= it <= 100
type End = Int where -5 <= it <= 105

test "a brush takes the cells that are drawn under it, and no others" (
  drawn: Sizes,
  start: Start,
  end: End,
) {
  sizes = drawn.map(size => F64(size))
  axis = each(scale.linear(sizes), scale.logarithmic(sizes))
  (from, to) = (F64(min(start, end)), F64(max(start, end)))
  if from == to { return }

  var held = Brush(1, F64(start))
  held.move_to(F64(end), axis, sizes)
  filter = held.filter else panic("a drag makes a filter")

  // A limit is rounded, which may move it by up to 1% of the axis.
  for size in drawn {
    place = axis.position(F64(size))
    is_taken = filter.catches(Cell { number: 1, day: 0, treatment: 0, dish: 0, size: F64(size) })
    if from + 1.0 <= place <= to - 1.0 { expect is_taken }
    if place < from - 1.0 or place > to + 1.0 { expect not is_taken }
  }
}
