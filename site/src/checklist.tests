import test_tabs
import ./helpers { open_page, read, run_months, settle }

with test_tabs

test "all four challenges can be met in one year, and undoing a month takes its tick back" {
  tab = open_page("/")
  run_months(tab, [:newest, :newest, :newest, :newest, :newest, :oldest, :oldest])
  expect read(tab, ".checklist b")
    == ["Done in April.", "Done in July.", "Done in August.", "Done in September."]
  tab.click("Undo")
  settle()
  expect read(tab, ".checklist .done").size == 3
}

test "none is met before the reader has done anything" {
  expect read(open_page("/"), ".checklist li:not(.done)").size == 4
}
