// Ways to open the page, ready for a test.
import test_tabs { BrowserTab, open_blank_tab, open_tab, wait }
import ../design { Design }
import ./steps { save_design }

// Free play, once the cones have stopped wobbling.
pub fn open_still_lot() -> BrowserTab {
  tab = open_tab("/")
  tab.set_frame_rate(20)
  wait(10s)
  tab
}

// The first shot's set-up, with the sound off.
pub fn open_set_up(frame_rate: Int = 60) -> BrowserTab {
  tab = open_tab("/")
  tab.set_frame_rate(frame_rate)
  tab.click("Sound")
  tab.click("Set up a shot")
  tab
}

// The same set-up, with its aim turned 5° back.
pub fn open_five_back() -> BrowserTab {
  tab = open_set_up()
  tab.type("Aim", "5")
  tab
}

// Free play, on a touch screen of this size.
pub fn open_phone(width: Int, height: Int) -> BrowserTab {
  tab = open_blank_tab()
  tab.add_touch_screen()
  tab.resize(width, height)
  tab.visit("/")
  tab.set_frame_rate(4)
  tab
}

// Free play, with this design on the bench.
pub fn open_with_pip(design: Design) -> BrowserTab {
  tab = open_tab("/")
  save_design(tab, :pip, design)
  tab.reload()
  tab
}
