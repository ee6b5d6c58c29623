// What has to be true of every form.
import test_tabs { BrowserTab, css, role }
import ../visit { edit_piece, open_game, open_project_text }
import ../words/project_text

with test_tabs

// A form, with one of its fields and something to type there.
data Sample { subject: Subject, field: Text, typed: Text }

const samples: List<Sample> = [
  Sample { subject: :new_piece, field: "Name", typed: "owl" },
  Sample { subject: :piece(2), field: "Calls a second to boot", typed: "7" },
  Sample { subject: :cartridge, field: "Number of banks", typed: "5" },
  Sample { subject: :text, field: "Project text", typed: "{visit.tiny_game}code owl 9\n" },
]

fn open_form(tab: BrowserTab, form: Subject) {
  match form {
    :new_piece => tab.click("Add piece")
    :piece(id) => edit_piece(tab, project_text.read(visit.tiny_game).pieces[id].name)
    :cartridge => tab.click("4 × 1K banks")
    :text => open_project_text(tab)
  }
}

test "the keyboard gets from the start of each form to Save, and changes nothing on the way" {
  set_time_limit(120s)
  sample = samples[each(0..samples.size)]
  tab = open_game()
  open_form(tab, sample.subject)
  shown = tab.value(sample.field)
  for _ in 0..20 {
    if tab.is_focused("Save") { break }

    // A field for code takes Tab for itself, except after Escape.
    if tab.count(css("textarea:focus")) > 0 { tab.press("escape") }
    tab.press("tab")
  }

  expect tab.is_focused("Save") and tab.value(sample.field) == shown
}

test "Escape doesn't drop what's typed into a form, and Cancel does" {
  set_time_limit(120s)
  sample = samples[each(0..samples.size)]
  tab = open_game()
  open_form(tab, sample.subject)
  tab.type(sample.field, sample.typed)

  // Chromium treats a repeated Escape differently.
  for _ in 0..3 {
    tab.press_in("Save", "escape")
    expect tab.count(css("dialog[open]")) == 1 and tab.value(sample.field) == sample.typed
  }

  expect tab.is_visible("Save what you've typed, or press Cancel to discard it.")
  tab.click("Cancel")
  expect tab.count(css("dialog")) == 0 and tab.is_disabled("Undo")
}

// The fields are found by Tab, so one that's added later is tried too.
test "what's typed into any field of any form outlasts Escape, and is saved or refused" {
  set_time_limit(240s)
  form = samples[each(0..samples.size)].subject
  tab = open_game()
  for stop in 0..30 {
    open_form(tab, form)
    for _ in 0..stop { tab.press("tab") }
    if tab.count(css("textarea:focus")) > 0 or tab.is_focused("Cancel") { return }
    if tab.count(css("input:focus")) > 0 {
      field = role(:field, tab.name_of(css("input:focus")))
      tab.type(field, "zz9")
      tab.press_in("Save", "escape")
      expect tab.count(css("dialog[open]")) == 1 and tab.value(field) == "zz9"
      tab.click("Save")
      if tab.count(css("dialog")) == 0 {
        expect project_text.write(visit.saved_game(tab)).contains("zz9")
        tab.click("Undo")
        continue
      }

      expect tab.value(field) == "zz9" and visit.problem(tab) != ""
    }

    tab.click("Cancel")
  }

  panic("Tab never got to Cancel")
}

test "Escape closes a form that's untouched" {
  set_time_limit(120s)
  tab = open_game()
  open_form(tab, samples[each(0..samples.size)].subject)
  tab.press_in("Save", "escape")
  expect tab.count(css("dialog")) == 0
}

test "the browser asks before a reload just when a form has typing that isn't saved" {
  set_time_limit(240s)
  (sample, stage) = (samples[each(0..samples.size)], each("opened", "typed", "canceled"))
  tab = open_game()
  open_form(tab, sample.subject)
  if stage != "opened" { tab.type(sample.field, sample.typed) }
  if stage == "canceled" { tab.click("Cancel") }
  tab.reload()
  expect tab.browser_messages().has("Leave site?") == (stage == "typed")
}

// What another tab might change, of each thing that some form shows.
const other_changes: List<(Text, Text)> = [
  ("4 x 1K", "8 x 1K"),
  ("4 x 1K", "4 x 2K"),
  ("hero 400 at", "hero 400 pinned"),
  ("calls physics 60", "calls physics 61"),
]

test "saving a form never takes back what another tab has changed since it opened" {
  set_time_limit(240s)
  sample = samples[each(0..samples.size)]
  (was, now) = other_changes[each(0..other_changes.size)]
  tab = open_game()
  open_form(tab, sample.subject)
  tab.type(sample.field, sample.typed)
  if sample.subject == :new_piece { tab.type("Size in bytes", "9") }
  tab.store(:local, "project", visit.as_saved(visit.tiny_game.replace(was, now)))
  tab.click("Save")
  expect project_text.write(visit.saved_game(tab)).contains(now)
}
