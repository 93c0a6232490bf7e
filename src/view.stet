// What the screen shows.
import unicode
import extra/term_ui as ui
import extra/tui { Frame, Style }
import ./app { App }
import ./entry { Entry }
import ./printable

const heading = Style { bold: true }

// This runs again after every key or timer, so it changes the state only inside a handler.
pub fn show(edit app: App) {
  ui.canvas((edit frame) => draw(edit frame, app))
  if ui.is_pressed(:escape) { ui.quit() }
}

// All text is drawn by this function, which keeps control characters off the screen.
fn put(edit frame: Frame, x: Int, y: Int, text: Str, style: Style) {
  frame.put(x, y, printable.of(text), style)
}

fn draw(edit frame: Frame, app: App) {
  path = unicode.truncate_start(printable.of(app.location.path()), frame.columns)
  put(edit frame, 0, 0, path, heading)
  for row, entry in app.entries { put(edit frame, 0, row + 1, label(entry), style_of(entry)) }
}

// These are the marks of `ls -F`, so that kinds can be told apart without color.
fn label(entry: Entry) -> Text {
  link_mark = if entry.is_link { "@" } else { "" }
  folder_mark = if entry.kind is :folder { "/" } else { "" }
  "{entry.name}{link_mark}{folder_mark}"
}

fn style_of(entry: Entry) -> Style {
  match entry.kind {
    :folder => Style { color: :blue, bold: true }
    :file => Style {}
    :special => Style { color: :yellow }
    :unknown => Style { color: :red }
  }
}
