// A file's name and its numbered, colored lines, to read or to copy.
import extra/viewer_parts { Bar, CopyButton, Frame, Spans, Title }
import extra/viewers { Span }
import extra/viewers/code { CodeLine }
import ../exports { Format }

// Every line is drawn, so a selection is always of the file's own text. code_view draws only those
// in sight, and can copy one of the others as "[… +1]".
pub view FileText(format: Format, text: Str) {
  live name = format.file_name
  live lines = code.lines(text, match format {
    :css => :css
    :json => :json
    :markdown => none
  })

  <Frame>
    <Bar>
      <Title text={@name}/><CopyButton text={() => text} label="Copy code" is_short={true}/>
    </Bar>
    <pre key={format} tabindex="0" role="group" aria-label={@name} translate="no" dir="ltr">
      for line in @lines key line.number {
        <span class="line" data-line="{line.number}">
          <Spans spans={spans_of(line)}/>"\n"
        </span>
      }
      // Without a place after the last newline, selecting all would leave that out.
      <span class="after"><br/></span>
    </pre>
  </Frame>
}

// Numbers are left plain, or only the hex colors that start with a digit would be highlighted.
// Neighbors that then look alike are joined, which makes a long file much quicker to draw.
fn spans_of(line: CodeLine) -> List<Span> {
  var joined = List<Span>()
  for found in code.spans(line.text, line.lexer, []) {
    span = if found.style.color == :number { Span { text: found.text } } else { found }
    if joined.last()?.style == span.style {
      joined[joined.size - 1].text += span.text
    } else {
      joined.push(span)
    }
  }

  joined
}
