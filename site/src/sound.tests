import test_tabs { BrowserTab, css, open_tab }
import ./player { press_keys, text }

pub data QuietSpeaker {}

pub QuietSpeaker is Speaker {
  fn play(self, _frequency: F64, _delay: F64, _seconds: F64) {}
}

with test_tabs, Speaker = QuietSpeaker {}

// Counts the notes for a move, a refusal and a win at the first campsite.
fn notes_heard(tab: BrowserTab) -> List<Int> {
  var counts = List<Int>()
  for (peg, keys) in [
    (1, "right"),
    (0, "right right right right right"),
    (1, "right right right"),
  ] {
    before = Speaker.play.calls.size
    tab.focus(css("#peg-{peg}"))
    press_keys(tab, "{keys} enter")
    counts.push(Speaker.play.calls.size - before)
  }

  expect text(tab, "#status") == "Supper is served! That took 2 moves, and par is 1."
  counts
}

test "a move twangs, a refusal creaks and a win chimes" {
  expect notes_heard(open_tab("/")) == [2, 4, 5]
}

test "Mute silences every sound, even from another tab, until it's turned off" {
  tab = open_tab("/")
  (if each(true, false) { tab } else { open_tab("/") }).click("Mute")
  expect notes_heard(tab) == [0, 0, 0]
  tab.click("Restart")
  tab.click("Mute")
  expect notes_heard(tab) == [2, 4, 5]
}

test "a strike chimes just when it leaves a win" {
  tab = open_tab("/")
  _ = notes_heard(tab)
  before = Speaker.play.calls.size
  for _ in 0..2 {
    tab.click("Strike out move 1")
    expect Speaker.play.calls.size == before + 5
  }
}

test "muting is remembered" {
  tab = open_tab("/")
  expect tab.attribute("Mute", "aria-pressed") == "false"
  tab.click("Mute")
  tab.reload()
  expect tab.attribute("Mute", "aria-pressed") == "true"
}
