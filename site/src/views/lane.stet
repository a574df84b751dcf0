// The charts of cell sizes are all lanes over one axis.
import ../drawing/scale
import ../lab

pub var is_log = false
pub live axis = if @is_log { scale.logarithmic(lab.sizes) } else { scale.linear(lab.sizes) }

pub fn toggle_log() { @is_log = not @is_log }

pub view Lane(children: view()) {
  <div class="lane">children()</div>
}
