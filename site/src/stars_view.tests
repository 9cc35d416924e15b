import test_tabs { css, open_tab, wait }
import ./cast { Member }
import ./helpers/openers { open_five_back, open_set_up }
import ./helpers/readers { tilt, verdicts }
import ./helpers/steps { lighten_and_lay_down, skip_a_run }

with test_tabs

test "waking Flop up wins a star, which is announced once and then kept" {
  tab = open_tab("/")
  expect tab.texts(css(".dares h2")) == ["Dares 0 of 6"]
  tab.click("Flop")
  tab.type("Heaviness", "300")
  for _ in 0..16 { tab.press_in("Weight", "shift+down") }
  expect tab.texts(css(".toast")) == ["You won a star: Wake up, Flop! ×"]
  tab.click("Reset")
  tab.reload()
  expect tab.texts(css(".won b")) == ["Wake up, Flop"]
}

test "laying every cone down wins the strike and the nap" {
  tab = open_tab("/")
  tab.set_frame_rate(20)
  lighten_and_lay_down(tab, Member.all)
  wait(5s)
  expect tab.texts(css(".won b")) == ["Strike", "Nap time"]
  expect tab.texts(css(".dares h2")) == ["Dares 2 of 6"]
}

test "laying every cone down in a set-up wins no dare, whatever comes next" {
  tab = open_set_up()
  tab.set_frame_rate(20)
  tab.type("Power", "1")
  lighten_and_lay_down(tab, Member.all)
  tab.click("Go")
  each(wait(2s), tab.click("Skip"), tab.press("up"), tab.click("Free play"))
  tab.click("Poke")
  wait(300ms)
  expect tab.texts(css(".dares h2")) == ["Dares 0 of 6"]
}

test "a run that knocks the sixth cone down wins the strike, watched or skipped" {
  tab = open_five_back()
  tab.set_frame_rate(4)
  lighten_and_lay_down(tab, [:flop, :tilly, :dot, :bumble, :brick])
  expect tab.count(css(".won")) == 0
  tab.click("Go")
  each(wait(8s), tab.click("Skip"))
  expect tab.texts(css(".won b")) == ["Strike"]
}

test "a dare that the set-up met isn't won after the run either, even when it's met afresh" {
  tab = open_set_up(frame_rate: 20)
  tab.type("Power", "1")
  lighten_and_lay_down(tab, [:flop, :tilly, :dot, :stretch, :bumble, :brick])
  skip_a_run(tab)
  expect verdicts(tab)[2..].all(it => it == "Still down")
  tab.click("Upright")
  wait(1s)
  expect tilt(tab, "brick") == 0.0
  tab.click("112.75° right")
  wait(1s)
  expect tilt(tab, "brick") == 112.75 and tab.count(css(".won")) == 0
}
