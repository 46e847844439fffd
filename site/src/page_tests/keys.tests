// The keyboard. Skip's key is in skipping.tests, and the strip's are in strip.tests.
import test_tabs { BrowserTab, open_tab, wait }
import ../testing/driving { open_painting }
import ../testing/looking { shows_painting }

with test_tabs

test "keys work the buttons that are showing, and no others" {
  set_time_limit(2m)
  tab = open_tab("/")
  tab.press("d")
  tab.press("p")
  expect tab.attribute("Draw", "aria-pressed") == "true"
    and tab.attribute("Cut", "aria-pressed") == "false"
  expect tab.attribute("Pause", "aria-pressed") == "true"

  tab.click("Paint first")
  tab.press("c")
  tab.press("e")
  expect tab.attribute("Erase", "aria-pressed") == "true"

  // Sending the ink also ends the pause.
  tab.press("s")
  expect tab.attribute("Draw", "aria-pressed") == "true"
    and tab.attribute("Pause", "aria-pressed") == "false"
}

// A keyboard repeats a key about 30 times a second, so this is a hold of two seconds or so.
fn hold(tab: BrowserTab, key: Str) {
  tab.key_down(key)
  for _ in 0..59 { tab.key_repeat(key) }
  tab.key_up(key)
  wait(100ms)
}

test "Undo brings back a painting after the key for Clear has been held down" {
  set_time_limit(15m)
  tab = open_painting()
  hold(tab, "x")
  expect not shows_painting(tab)
  tab.click("Undo")
  expect shows_painting(tab)
}

test "any key that's held on the easel makes one change, whether it's a shortcut or Enter" {
  set_time_limit(15m)
  tab = open_painting()
  for (button, key) in [("Size", "g"), ("Gallery", "enter"), ("Clear", "enter")] {
    tab.focus(button)
    hold(tab, key)
    expect not shows_painting(tab)
    tab.key_down("control")
    hold(tab, "z")
    tab.key_up("control")
    expect shows_painting(tab)
  }
}

test "any switch whose key is held changes once" {
  set_time_limit(15m)
  tab = open_tab("/")
  (button, shortcut) = each(("Pause", "p"), ("Hurry", "h"), ("Prices", "m"))
  tab.focus(button)
  hold(tab, each(shortcut, "enter"))
  expect tab.attribute(button, "aria-pressed") == "true"
}
