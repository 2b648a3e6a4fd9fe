import test_tabs { BrowserTab, css, open_tab, role, wait }
import ./driving { make_first_pickup }
import ./helpers { FixedSeed, restore_window, start, start_hurried }
import ./seeds { Seeds }

with test_tabs

fn is_driving(tab: BrowserTab) -> Bool {
  tab.attribute(css(".motor button"), "aria-pressed") == "true"
}

test "a key drives the motor for as long as it's held" {
  (tab, key) = (start(), each("space", "up", "enter"))
  tab.key_down(key)
  expect is_driving(tab)
  tab.key_up(key)
  expect not is_driving(tab)
}

test "a press that slides away still lets go" {
  tab = start()
  tab.point_at(css(each("#harbor", ".motor button")), 100.0, 30.0)
  tab.pointer_down()
  tab.point_at(css(".booth"), 8.0, 300.0)
  expect is_driving(tab)
  tab.pointer_up()
  expect not is_driving(tab)
}

test "the motor runs until the last hand is off it" {
  tab = start()
  tab.key_down("space")
  tab.point_at(css("#harbor"), 300.0, 300.0)
  tab.pointer_down()
  tab.key_up("space")
  expect is_driving(tab)
  tab.pointer_up()
  expect not is_driving(tab)
}

test "Space starts the shift, and doesn't leave the motor on" {
  tab = open_tab("/")
  tab.press("space")
  expect tab.is_visible("Hold to drive") and not is_driving(tab)
}

test "a pause stops the clock, and each way out of it starts the clock again" {
  tab = start()
  wait(1500ms)
  tab.press("p")
  wait(3s)
  expect tab.is_visible("Tea break") and tab.texts(css(".clock")) == ["2:59"]
  tab.press(each("p", "escape", "space"))
  wait(1s)
  expect not tab.is_visible("Tea break") and tab.texts(css(".clock")) == ["2:58"]
  expect not is_driving(tab)
}

test "a pause stops the fees and an express parcel's seconds too"
    with Seeds = FixedSeed { seed: 1 } {
  set_time_limit(5m)
  tab = start_hurried(day: :wednesday)
  wait(16_600ms)
  restore_window(tab)
  for has_paused in [false, true] {
    if has_paused {
      tab.click("Pause")
      wait(20s)
      tab.click("Back to work")
    }

    expect tab.texts(css(".kind")) == ["Express, 15 s left"]
    expect tab.texts(css(".fee")) == ["15", "15", "50"] and tab.texts(css(".clock")) == ["2:44"]
  }
}

test "leaving the tab with a key down pauses the game and lets go of the motor" {
  tab = start()
  tab.key_down("up")
  tab.hide()
  tab.show()
  tab.click("Back to work")
  expect not is_driving(tab)
}

// Tabbing on from the last control moves the focus out of the page, which stays in view.
test "leaving the window with a key down pauses the game too, though the tab still shows" {
  tab = start()
  tab.key_down("up")
  tab.press_in(css(".motor button"), "tab")
  expect tab.is_visible("Tea break")
  wait(3s)
  tab.click("Back to work")
  expect not is_driving(tab) and tab.texts(css(".clock")) == ["3:00"]
}

test "Space drives the motor even when the Pause button has the focus" {
  tab = start()
  tab.click("Pause")
  tab.click("Back to work")
  tab.key_down("space")
  expect is_driving(tab)
  tab.key_up("space")
  expect not tab.is_visible("Tea break")
}

test "letting go of Space after a click on Pause leaves the game paused" {
  tab = start()
  tab.key_down("space")
  tab.click("Pause")
  tab.key_repeat("space")
  tab.key_up("space")
  expect tab.is_visible("Tea break")
}

test "a tap of Space just after dark doesn't press the Mute button that has the focus" {
  set_time_limit(10m)
  tab = start_hurried()
  tab.click("Mute")
  wait(180500ms)
  tab.press("space")
  expect tab.texts(css(".clock")) == ["0:00"] and tab.count(role(:button, "Unmute")) == 1
}

type Interruption = pause_button | pause_key | other_tab | fireworks | results

fn interrupt(tab: BrowserTab, interruption: Interruption) {
  match interruption {
    :pause_button => tab.click(role(:button, "Pause"))
    :pause_key => tab.press("p")
    :other_tab => {
      tab.hide()
      tab.show()
    }
    :fireworks => wait(180500ms)
    :results => wait(184s)
  }
}

test "however play stops, a key that was driving the motor does nothing else" {
  set_time_limit(10m)
  (tab, keys) = (start_hurried(), ["up", "space"])
  tab.focus(role(:button, each("Mute", "Pause")))
  for key in keys { tab.key_down(key) }
  interrupt(tab, each(Interruption.all))

  dialogs = tab.count(css("dialog"))
  for key in keys {
    tab.key_repeat(key)
    tab.key_up(key)
  }

  expect tab.count(css("dialog")) == dialogs and tab.count(css("[aria-label=Mute]")) == 1
}

test "starting over puts back the clock, the coins and the parcels" {
  tab = start()
  make_first_pickup(tab)
  tab.click("Pause")
  tab.click("Start over")
  expect tab.texts(css(".clock")) == ["3:00"] and tab.texts(css(".coins b")) == ["0"]
  expect tab.texts(css(".route")) == ["Bakery → Dolly", "Inn → Marigold"]
}
