// What has to be true of every form.
import test_tabs { BrowserTab, css }
import ../visit { open_game, select }
import ../words/project_text

with test_tabs

// A form, with one of its fields and something to type there.
data Sample { subject: Subject, field: Text, typed: Text }

const samples: List<Sample> = [
  Sample { subject: :new_piece, field: "Name", typed: "owl" },
  Sample { subject: :piece(2), field: "Calls a second to boot", typed: "7" },
  Sample { subject: :cartridge, field: "Number of banks", typed: "5" },
  Sample { subject: :text, field: "Project text", typed: "{visit.tiny_game}code owl 9\n" },
]

fn open_form(tab: BrowserTab, form: Subject) {
  match form {
    :new_piece => tab.click("Add piece")
    :piece(id) => {
      select(tab, project_text.read(visit.tiny_game).pieces[id].name)
      tab.click("Edit")
    }
    :cartridge => tab.click("4 × 1K banks")
    :text => {
      tab.click("Project")
      tab.click("Edit, open or save as text…")
    }
  }
}

test "the keyboard gets from the start of each form to Save, and changes nothing on the way" {
  set_time_limit(120s)
  sample = samples[each(0..samples.size)]
  tab = open_game()
  open_form(tab, sample.subject)
  shown = tab.value(sample.field)
  for _ in 0..20 {
    if tab.is_focused("Save") { break }

    // A field for code takes Tab for itself, except after Escape.
    if tab.count(css("textarea:focus")) > 0 { tab.press("escape") }
    tab.press("tab")
  }

  expect tab.is_focused("Save") and tab.value(sample.field) == shown
}

// Each way to leave a form, other than by its own Save and Cancel.
type Exit = escape | reload

fn leave(tab: BrowserTab, exit: Exit) {
  match exit {
    :escape => tab.press_in("Save", "escape")
    :reload => tab.reload()
  }
}

test "what's typed into a form stays there, unless the person agrees to lose it" {
  set_time_limit(240s)
  (sample, exit) = (samples[each(0..samples.size)], each(Exit.escape, Exit.reload))
  tab = open_game()
  open_form(tab, sample.subject)
  tab.type(sample.field, sample.typed)

  // Chromium treats a second Escape differently. A test's tab says no to a reload by itself.
  for _ in 0..2 {
    leave(tab, exit)
    expect tab.count(css("dialog form")) == 1
    if exit == :escape { tab.press("escape") }
    expect tab.value(sample.field) == sample.typed
  }

  tab.set_allowed(:dialogs, true)
  leave(tab, exit)
  if exit == :escape { tab.click("Discard") }
  expect tab.count(css("dialog")) == 0 and tab.is_disabled("Undo")
}

test "a form that's untouched is left with no question" {
  set_time_limit(240s)
  tab = open_game()
  open_form(tab, samples[each(0..samples.size)].subject)
  leave(tab, each(Exit.escape, Exit.reload))
  expect tab.count(css("dialog")) == 0
}
