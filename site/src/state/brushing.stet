// The brush, for as long as a pointer holds it.
import ../drawing/brush { Brush }
import ../drawing/scale { Scale }
import ../rules/exclusion { Filter }
import ./reasons

var held: Brush? = none

// What letting go would exclude.
pub live draft = if @held is some(it) { it.filter } else { none }

// The press is about to take the focus from a reason's field, and saving it then would drop the
// brush.
pub fn start(pointer: Int, position: F64) {
  reasons.save()
  @held = Brush(pointer, position)
}

pub fn move_to(pointer: Int, position: F64, axis: Scale, sizes: [F64]) {
  if @held?.pointer != pointer { return }
  if edit @held is some(it) { it.move_to(position, axis, sizes) }
}

// Returns the filter that this pointer has drawn, if any.
pub fn finish(pointer: Int) -> Filter? {
  if @held?.pointer != pointer { return none }
  (try @held.take()).filter
}

pub fn cancel() { @held = none }
