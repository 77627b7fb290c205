// When notes are played.
import test_tabs { wait }
import ./testing/player { sit_down }

shared type SilentSpeaker {}

SilentSpeaker is Speaker {
  fn ring(self, _pitch: F64, _seconds: F64) {}
}

with test_tabs, Speaker = SilentSpeaker {}

fn notes_so_far() -> Int {
  wait(1s)
  Speaker.ring.calls.size
}

test "a pinning, a catch and the restoration each ring, unless the sound is off" {
  set_time_limit(2m)
  var player = sit_down()
  is_on = each(true, false)
  if not is_on { player.tab.click("Sound") }

  player.pin(1)
  at_pinning = notes_so_far()
  for index in [0, 2] { player.pin(index) }
  player.choose(5)
  before_catch = notes_so_far()
  player.swing(0, -1)
  at_catch = notes_so_far()
  player.swing(2, 1)
  at_restoration = notes_so_far()

  expect player.tab.is_visible("Restored!")
  expect [at_pinning, before_catch, at_catch, at_restoration]
    == if is_on { [1, 3, 4, 9] } else { [0, 0, 0, 0] }
}

test "going between a cap and a dig of the same number rings nothing" {
  set_time_limit(2m)
  var player = sit_down()
  player.restore()
  before = notes_so_far()
  player.ask_for(1)
  for target in ["Desert Star, restored", "Back to the dig"] {
    player.tab.click(target)
    expect notes_so_far() == before
  }

  player.pin(1)
  expect notes_so_far() == before + 1
}

test "the sound stays off after a reload" {
  set_time_limit(2m)
  tab = sit_down().tab
  expect tab.attribute("Sound", "aria-pressed") == "true"
  tab.click("Sound")
  tab.reload()
  expect tab.attribute("Sound", "aria-pressed") == "false"
}
