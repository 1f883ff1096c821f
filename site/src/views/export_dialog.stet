// Both themes as a file to copy or download.
import browser
import icons { Icon }
import widgets/dialog
import ../exports { Format, Notation }
import ../pairings
import ../report { Report }
import ../studio
import ./file_text { FileText }

var format = Format.css
var notation = Notation.hex

pub view ExportDialog(on.close) {
  live text = exports.write(Report(studio.current), @format, notation: @notation)
  live failing = pairings.failures(studio.light).size + pairings.failures(studio.dark).size

  <dialog.Dialog class="export" aria-label="Export both themes" on.close={on.close()}>
    <div class="stack">
      <header class="row">
        <h2>"Export both themes"</h2>
        <button class="ghost icon end" aria-label="Close export" on.click={on.close()}>
          <Icon name={icons.x}/>
        </button>
      </header>
      <div class="row">
        <div class="segmented" role="group" aria-label="Format">
          for choice in Format.all {
            <button aria-pressed={choice == @format} on.click={@format = choice}>
              {choice.title}
            </button>
          }
        </div>
        if @format != :json {
          <div class="segmented" role="group" aria-label="Write colors as">
            for choice in Notation.all {
              <button aria-pressed={choice == @notation} on.click={@notation = choice}>
                {choice.title}
              </button>
            }
          </div>
        }
        <button class="primary end" on.click={Files.download(File([@text], @format.file_name))}>
          <Icon name={icons.download}/>"Download"
        </button>
      </div>
      if @failing > 0 {
        <p class="alert danger">
          "{@failing.with_noun("pairing fails", "pairings fail")}, and the file says so."
        </p>
      }
      <FileText format={@format} text={@text}/>
    </div>
  </dialog.Dialog>
}
