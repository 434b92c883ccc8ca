import test_tabs
import ./helpers { play, read, settle }

with test_tabs

test "all four challenges can be met in one year, and undoing a month takes its tick back" {
  tab = play([:newest, :newest, :newest, :newest, :newest, :oldest, :oldest])
  expect read(tab, ".checklist b")
    == ["Done in April.", "Done in July.", "Done in August.", "Done in September."]
  tab.click("Undo")
  settle()
  expect read(tab, ".checklist .done").size == 3
}

test "none is met before the reader has done anything" {
  expect read(play([]), ".checklist li:not(.done)").size == 4
}
