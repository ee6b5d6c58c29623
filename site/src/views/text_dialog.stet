// The whole project as text, to edit, paste, open or download.
import browser
import icons { Icon }
import uploads
import extra/code_view { CodeField, Mark }
import widgets/dialog
import ../project
import ../rules/layout { Layout }
import ../selection
import ../words/project_text { Unreadable }
import ./dialogs { FormDialog }

pub view TextDialog() {
  var last_seen = project.current

  // The text as it came from the project or a file.
  var given = project_text.write(project.current)
  var text = @given
  var problem: Unreadable? = none
  live has_typing = @text != @given

  fn save() {
    next = project_text.read(@text)
    if project.newest() != @last_seen {
      @last_seen = project.current
      fail Unreadable {
        message: "The project has changed since this opened. Save again to replace it.",
      }
    }

    accept(next)
  }

  action open_file(file: File) {
    restart if running

    contents = await Files.read_text(file) else {
      @problem = Unreadable { message: "That file isn't text." }
      return
    }

    question = "Discard what you've typed?"
    if @has_typing
        and not await dialog.confirm(question, accept: "Discard", decline: "Keep editing") {
      return
    }

    (@given, @text, @problem) = (contents, contents, none)
  }

  <FormDialog
    title="The project as text"
    problem={@problem.map(describe)}
    has_typing={@has_typing}
    on.save={save() catch e { @problem = e }}
  >
    <p class="muted">
      "Each piece has a kind, a name and a size, and code lists its reads, and its calls and fetches a second, below it. New pieces need no address. Save doesn't keep comments."
    </p>
    // Escape is how the keyboard leaves this field, so it mustn't close the dialog.
    <CodeField
      aria-label="Project text"
      aria-describedby="text-keys"
      value={edit @text}
      marks={marks_for(@problem?.line, @text)}
      on.keydown.escape={event.prevent_default()}
    />
    <small id="text-keys" class="muted">
      "Tab indents. To leave the text, press Escape and then Tab."
    </small>
    <div class="tools">
      <uploads.FileButton multiple={false} on.files={for file in value { open_file(file) }}>
        <Icon name={icons.folder_open}/>"Open a file"
      </uploads.FileButton>
      <button type="button" on.click={Files.download(File([@text], "cartridge.txt"))}>
        <Icon name={icons.download}/>"Download this text"
      </button>
    </div>
  </FormDialog>
}

fn accept(next: Layout) {
  project.replace_with(next)
  selection.clear()
  dialogs.close()
}

fn describe(problem: Unreadable) -> Text {
  if problem.line is some(line) { "Line {line}: {problem.message}" } else { problem.message }
}

fn marks_for(bad_line: Size?, text: Str) -> List<Mark> {
  line = bad_line else return []
  [Mark { line, start: 0, end: text.lines().get(line - 1)?.size else 0 }]
}
