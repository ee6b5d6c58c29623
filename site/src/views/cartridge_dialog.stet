// The form for the number and size of the banks.
import ../project
import ../rules/cartridge { Cartridge, bank_sizes }
import ../words/entries { Mistake }
import ../words/numbers { counted, range_text }
import ./dialogs { FormDialog }

pub view CartridgeDialog() {
  var at_opening = project.current.cartridge
  var count = "{@at_opening.bank_count}"
  var size = "{@at_opening.bank_size}"
  var fixed = "{@at_opening.fixed_count}"
  var problem: Text? = none
  live preview = describe(entries.hardware(@count, @size, @fixed)) catch e { e.message }
  live has_typing = (entries.hardware(@count, @size, @fixed) != @at_opening) catch _ { true }

  fn save() {
    if project.current.cartridge != @at_opening {
      fail Mistake {
        message: "The cartridge was changed in another tab. Cancel, and edit it again.",
      }
    }

    project.set_cartridge(entries.hardware(@count, @size, @fixed))
    dialogs.close()
  }

  <FormDialog
    title="The cartridge"
    problem={@problem}
    has_typing={@has_typing}
    on.save={save() catch e { @problem = e.message }}
  >
    <div class="pair">
      <label>"Number of banks" <input inputmode="numeric" value={edit @count}/></label>
      <label>"How many are fixed" <input inputmode="numeric" value={edit @fixed}/></label>
    </div>
    <label>
      "Bank size"
      <select value={edit @size}>
        for choice in bank_sizes { <option value="{choice}">"{choice / 1024}K"</option> }
      </select>
    </label>
    <p id="memory-map" class="muted">{@preview}</p>
  </FormDialog>
}

fn describe(hardware: Cartridge) -> Text {
  window = hardware.start(hardware.fixed_count)
  switchable =
    counted(hardware.bank_count - hardware.fixed_count, "switchable bank", "switchable banks")
  var text = "{(hardware.capacity() / 1024).with_commas()}K in all, with {switchable} at {range_text(window, hardware.bank_size)}."
  if window > 0 { text.add(" {range_text(0, window)} is always visible.") }
  text
}
