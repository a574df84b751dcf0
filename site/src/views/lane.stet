// The charts of cell sizes are all lanes over one axis, and any of them can be brushed.
import widgets/toasts
import ../drawing/brush
import ../drawing/scale
import ../lab
import ../rules/exclusion { Filter }
import ../state/brushing

pub var is_log = false
pub live axis = if @is_log { scale.logarithmic(lab.sizes) } else { scale.linear(lab.sizes) }

pub fn toggle_log() { @is_log = not @is_log }

// Returns false, and says why, if the filter would only clutter the record.
pub fn exclude_sizes(filter: Filter) -> Bool {
  if not lab.would_remove_any(filter) {
    toasts.show("There are no cells left in that range.")
    return false
  }

  lab.exclude(filter)
  true
}

fn position(event: PointerEvent) -> F64 { 100.0 * event.x / max(event.width, 1.0) }

// `day` is that of the lane's cells, if they all have the same.
pub view Lane(children: view(), day: Size? = none) {
  live bands = lab.exclusions.filter_map(it => brush.stretch(it.filter, day, @axis))

  <div
    class="lane"
    on.pointerdown={
      if event.button == 0 and not event.ctrl { brushing.start(event.id, position(event)) }
    }
    on.pointermove={brushing.move_to(event.id, position(event), @axis, lab.sizes)}
    on.pointerup={if brushing.finish(event.id) is some(filter) { _ = exclude_sizes(filter) }}
    on.pointercancel={brushing.cancel()}
  >
    for i, band in @bands key i {
      <i class="band" style.left="{band.0}%" style.width="{band.1 - band.0}%"></i>
    }
    children()
  </div>
}
