// These need layout, so they run in Chromium.
import random
import test_tabs { BrowserTab, css, wait }
import ./page_steps { expect_words, open_settled, pull_up, stage }

with test_tabs

type Control = keys | menu | hand

// The texts that Undo should go back through. A step lasts for as long as it has the same cause.
type Trail { texts: List<Text>, cause: Control? = none }

fn Trail.note(edit self, cause: Control, tab: BrowserTab) {
  now = tab.value("Your words")
  if @texts.last() == now { return }
  if @cause == cause and cause != :menu { _ = @texts.pop() }
  if @texts.last() != now { @texts.push(now) }
  @cause = cause
}

test "however keys, dishes and gestures overlap, Undo retraces them to the first greeting" {
  set_time_limit(5m)
  var dice = random.new(u64(each(0..2))), trail = Trail { texts: ["hello"] }
  tab = open_settled("/#caramel/hello")
  for _ in 0..20 {
    cause = [Control.keys, :keys, :menu, :hand, :hand][dice.below(5)]
    is_letting_go = cause == :hand and tab.count(css(".carried")) == 1
    match cause {
      :keys => tab.press_in("Your words", "x")
      :menu => tab.press_in(if trail.texts.last() == "nice" { "bread" } else { "nice" }, "enter")
      :hand if is_letting_go => {
        tab.point_at(stage(), 0.0, if dice.below(3) == 0 { -260.0 } else { -50.0 })
        tab.pointer_up()
      }
      :hand => {
        wait(1s)
        pull_up(tab, 0, 160.0)
      }
    }

    trail.note(cause, tab)
    if is_letting_go { trail.cause = none }
  }

  if tab.count(css(".carried")) == 1 { tab.pointer_up() }
  trail.note(:hand, tab)
  for earlier in reverse trail.texts[..trail.texts.size - 1] {
    tab.click("Undo")
    expect_words(tab, earlier)
  }

  expect tab.is_disabled("Undo")
}
