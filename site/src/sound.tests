import test_tabs { open_tab }
import ./page_helpers { check_in, headline }

test "each kind of answer has its own tune" {
  (one, other) = (Tone.all[each(0..Tone.all.size)], Tone.all[each(0..Tone.all.size)])
  expect (pitches(one) == pitches(other)) == (one == other)
}

test "sound is off until it's asked for, and then stays on" with test_tabs {
  tab = open_tab("/")
  expect tab.is_visible("Sound off")
  tab.press("f8")
  check_in(tab, ["207"])
  expect headline(tab) == "Rack A Slot 42"
  tab.reload()
  expect tab.is_visible("Sound on")
}
