// The game that a first visit shows. It's laid out with no thought for its calls, as a linker might
// leave it, so that there's something to improve.
import ./rules/layout { Layout }
import ./words/project_text

const text: Str = embed "example.txt"

pub fn game() -> Layout {
  project_text.read(text) catch _ { panic("the example can be read") }
}
