// A plain model of Undo, which follows the box.
import test_tabs { BrowserTab }
import ./page_steps { expect_words }

pub type Control = keys | menu | hand

// The texts that Undo should go back through. A step lasts for as long as it has the same cause.
pub data Trail { texts: List<Text>, cause: Control? = none }

pub fn Trail.note(edit self, cause: Control, tab: BrowserTab) {
  now = tab.value("Your words")
  if @texts.last() == now { return }
  if @cause == cause and cause != :menu { _ = @texts.pop() }
  if @texts.last() != now { @texts.push(now) }
  @cause = cause
}

pub fn Trail.retrace(self, tab: BrowserTab) {
  for earlier in reverse @texts[..@texts.size - 1] {
    tab.click("Undo")
    expect_words(tab, earlier)
  }

  expect tab.is_disabled("Undo")
}
