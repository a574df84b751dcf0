// Every way to change the pilot, once it has one exclusion.
import test_tabs { BrowserTab, css }
import ./charts { histograms, swipe_and_hold }
import ./fixtures { pilot_table }
import ./page { enter_reason, exclude_under, paste_table }

pub type Change =
  | dish
  | day
  | range
  | brush
  | day_brush
  | finger
  | reason
  | put_back
  | undo
  | contrast
  | study
  | table

pub fn make(tab: BrowserTab, change: Change) {
  match change {
    :dish => tab.click("Exclude Drug dish B of Wed")
    :day => tab.click("Exclude Tue")
    :range => exclude_under(tab, "150")
    :brush => tab.drag(histograms, css(".histograms .captions"))
    :day_brush => tab.drag(css(`[aria-label="Tue"] .control .lane`), css(".histograms .captions"))
    :finger => {
      swipe_and_hold(tab, 300.0)
      tab.finger_up()
    }
    :reason => enter_reason(tab, 1, "Mold")
    :put_back => tab.click("Put back exclusion 1")
    :undo => tab.click("Undo")
    :contrast => tab.type("Control group", "Drug")
    :study => tab.click("One lucky day")
    :table => paste_table(tab, pilot_table.replace("Tue", "Fri"))
  }
}
