// What has to be true of every form.
import test_tabs { BrowserTab, css }
import ../visit { open_game, select }
import ../words/project_text

with test_tabs

// A form, with one of its fields and something to type there.
data Sample { subject: Subject, field: Text, typed: Text }

const samples: List<Sample> = [
  Sample { subject: :new_piece, field: "Name", typed: "owl" },
  Sample { subject: :piece(2), field: "Calls a second to boot", typed: "7" },
  Sample { subject: :cartridge, field: "Number of banks", typed: "5" },
  Sample { subject: :text, field: "Project text", typed: "{visit.tiny_game}code owl 9\n" },
]

fn open_form(tab: BrowserTab, form: Subject) {
  match form {
    :new_piece => tab.click("Add piece")
    :piece(id) => {
      select(tab, project_text.read(visit.tiny_game).pieces[id].name)
      tab.click("Edit")
    }
    :cartridge => tab.click("4 × 1K banks")
    :text => {
      tab.click("Project")
      tab.click("Edit, open or save as text…")
    }
  }
}

test "the keyboard gets from the start of each form to Save, and changes nothing on the way" {
  set_time_limit(120s)
  sample = samples[each(0..samples.size)]
  tab = open_game()
  open_form(tab, sample.subject)
  shown = tab.value(sample.field)
  for _ in 0..20 {
    if tab.is_focused("Save") { break }

    // A field for code takes Tab for itself, except after Escape.
    if tab.count(css("textarea:focus")) > 0 { tab.press("escape") }
    tab.press("tab")
  }

  expect tab.is_focused("Save") and tab.value(sample.field) == shown
}
