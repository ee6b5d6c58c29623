// The placement table, to copy or download.
import browser
import icons { Icon }
import extra/code_view
import ../project
import ../words/placement_table { Format }

var format = Format.plain

pub view PlacementSheet() {
  if placement_table.write(project.current, @format) is some(text) {
    <div class="row">
      <div class="segmented" role="group" aria-label="Format">
        for choice in Format.all {
          <button aria-pressed={choice == @format} on.click={@format = choice}>
            {choice.label}
          </button>
        }
      </div>
      <button class="end" on.click={Files.download(File([text], @format.file_name))}>
        <Icon name={icons.download}/>"Download"
      </button>
    </div>
    <code_view.Code text={text} title={@format.file_name} line_numbers={false}/>
  } else {
    <p class="empty">"There's no table until every piece has a place."</p>
  }
}
