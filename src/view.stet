// What the screen shows: a path, the columns or the reader, a status line and the keys.
import printf
import system { FsError }
import unicode
import extra/term_ui as ui
import extra/tui { Frame, Style }
import ./app { App, Notice, Side, special_note }
import ./column { Column }
import ./desk { Desk, Job }
import ./disk
import ./display { Display }
import ./entry { Entry }
import ./keys
import ./order { Order }
import ./page { Area }
import ./printable
import ./reader { Reader }
import ./slide { Slide }

const heading = Style { bold: true }
const muted = Style { dim: true }
const accent = Style { color: :cyan, bold: true }
const highlight = Style { reverse: true }
const warning = Style { color: :yellow, bold: true }

// This runs again after every key, timer or command, so it changes things only inside a handler,
// apart from telling the display its size and what was drawn.
pub fn show() {
  // Everything on the screen comes from `draw`, whose claims keep control characters off it.
  claim never uses ui.View except [
    ui.every,
    ui.after,
    ui.with_size,
    ui.intercept_keys,
    ui.quit,
    ui.canvas,
  ]
  claim never uses tui.Frame.append except [draw]
  claim never uses Stdout
  claim never uses Log

  if Display.slide().is_moving() and ui.every("slide", slide.frame_time) { Display.advance_slide() }

  ui.with_size((columns, rows) => {
    area = Area { width: max(columns, 1), height: max(body_rows(rows), 1) }
    Display.set_area(area)
    ui.intercept_keys(event => {
      if keys.gives_up(event) {
        Desk.give_up(Clock.monotonic())
      } else {
        Desk.press(keys.input_for(event, area.height) else return false, Clock.monotonic())
      }

      true
    })

    ui.canvas((edit frame) => draw_if_changed(edit frame))
  })

  // The timer lets the last frame be painted, so the folder that's printed is one that he has seen.
  if Desk.is_over() and ui.after("quit", 1ms) { ui.quit() }
}

// A key that only joins the queue changes nothing on screen. Drawing for each would keep a Ctrl-Q
// that's behind thousands of them from being read.
fn draw_if_changed(edit frame: Frame) {
  if Display.drawn() is some(drawn) and (drawn.columns, drawn.rows) == (frame.columns, frame.rows) {
    frame = drawn.value
  } else {
    draw(edit frame, Desk.app().value, Display.slide(), Desk.awaited(), Clock.now())
    Display.set_drawn(frame)
  }
}

// One row above the columns and two below them are taken.
fn body_rows(screen_rows: Size) -> Size { max(screen_rows - 3, 0) }

// All text is drawn by this function, which keeps control characters off the screen.
fn put(edit frame: Frame, x: Int, y: Int, text: Str, style: Style) {
  frame.put(x, y, printable.of(text), style)
}

// Fills a row with `left` and `right` at its two ends. `left` is cut short if they don't both fit.
fn put_ends(edit frame: Frame, y: Int, left: Str, right: Str, style: Style) {
  room = max(frame.columns - tui.display_width(right), 0)
  put(edit frame, 0, y, " ".repeat(frame.columns), style)
  put(edit frame, 0, y, tui.truncate(printable.of(left), room), style)
  put(edit frame, room, y, right, style)
}

fn draw(edit frame: Frame, app: App, sliding: Slide, awaited: Job?, now: Moment) {
  // No control character is ever drawn.
  claim before tui.Frame.put(_, _, _, text, _) { printable.has_no_controls(text) }
  claim never uses tui.Frame.append except [tui.Frame.put]

  draw_heading(edit frame, app)

  var body = Frame.new((frame.columns, body_rows(frame.rows)))
  if app.reader is some(reader) {
    draw_page(edit body, reader)
  } else {
    draw_columns(edit body, app, sliding, now)
  }

  frame.put_frame(0, 1, body)

  draw_status(edit frame, body.rows + 1, app, awaited)
  hints = if app.reader is none { keys.hints } else { keys.reader_hints }
  put(edit frame, 1, body.rows + 2, hints, muted)
}

// A path or a filter that's too long loses its start, since its end is what he has just changed.
fn end_within(text: Str, width: Int) -> Text { unicode.truncate_start(printable.of(text), width) }

fn draw_heading(edit frame: Frame, app: App) {
  if app.reader is some(reader) {
    return put(edit frame, 1, 0, end_within(reader.file.path(), frame.columns - 1), heading)
  }

  dots = if app.browser.dots is :hidden { " dots hidden " } else { "" }
  settings = "{dots} {app.browser.order.title()} "
  room = frame.columns - settings.size
  put(edit frame, 1, 0, end_within(app.browser.location.path(), room - 1), heading)
  put(edit frame, room, 0, settings, muted)
}

const cancel_hint = " Esc cancels "

fn draw_status(edit frame: Frame, y: Int, app: App, awaited: Job?) {
  if awaited is some(job) {
    return put_titled(edit frame, y, " {job.activity.title} ", job.location.path(), cancel_hint)
  }

  if app.prompt is some(prompt) {
    return put_ends(edit frame, y, " {prompt.question}", cancel_hint, accent)
  }

  progress = app.reader.map(progress_text) else ""
  if app.notice is some(notice) {
    text = notice_text(notice, frame.columns - 1)
    return put_ends(edit frame, y, " {text}", progress, warning)
  }

  if app.reader?.query.typed is some(query) {
    if query.is_empty() {
      return put_ends(edit frame, y, " Type to search", progress, muted)
    }

    return put_titled(edit frame, y, " Search: ", query, progress)
  }

  column = app.browser.column
  count = column.shown.size
  position = if count == 0 { 0 } else { column.cursor + 1 }
  if column.filter.typed.is_empty() {
    put_ends(edit frame, y, " Type to filter", " {position}/{count} ", muted)
  } else {
    counts = " {position}/{count} of {column.total} "
    put_titled(edit frame, y, " Filter: ", column.filter.typed, counts)
  }
}

fn put_titled(edit frame: Frame, y: Int, title: Str, text: Str, right: Str) {
  put_ends(
    edit frame,
    y,
    title + end_within(text, frame.columns - title.size - right.size),
    right,
    accent,
  )
}

fn progress_text(reader: Reader) -> Text {
  cut = if reader.is_cut() { " cut at {disk.snapshot_mib} MiB " } else { "" }
  "{cut} {reader.page.percent()}% "
}

fn notice_text(notice: Notice, width: Int) -> Text {
  match notice {
    :bookmarked(letter) => "Bookmarked as {letter}"
    :no_bookmark(letter) => "There's no bookmark {letter}"
    :history_ends(direction) => "The history goes no further {direction.name}"
    :no_more_matches => "No more matches"
    :bug => "That key met a bug in this program, and was undone"
    :cant_read(reason) => "Can't read this file: {reason_text(reason)}"
    :cant_open(location, reason) => {
      (start, end) = ("Can't open ", ": {reason_text(reason)}")
      start + end_within(location.path(), width - start.size - end.size) + end
    }
  }
}

// The system's words for a pipe would leave little room for its path.
fn reason_text(reason: FsError) -> Text {
  if reason is :not_file { "it's {special_note}" } else { "{reason}" }
}

fn draw_page(edit frame: Frame, reader: Reader) {
  if reader.page.rows.is_empty() { put(edit frame, 1, 0, "empty file", muted) }
  for y, row in reader.page.rows {
    put(edit frame, 0, y, row.text, Style {})
    if reader.found is none { continue }
    for part in row.marked {
      x = tui.display_width(row.text[..part.start])
      put(edit frame, x, y, row.text[part.start..part.end], highlight)
    }
  }
}

// The parent gets a fifth of the width and the preview half, with a line between each two.
fn draw_columns(edit frame: Frame, app: App, sliding: Slide, now: Moment) {
  parent_width = frame.columns / 5
  middle_width = max(frame.columns / 2 - parent_width - 1, 0)
  preview_width = frame.columns - parent_width - middle_width - 2
  offset = sliding.offset(middle_width)
  left_line = parent_width + offset
  right_line = left_line + 1 + middle_width

  parent_start = max(offset, 0)
  draw_within(edit frame, parent_start, left_line - parent_start, (edit part) => {
    // Going up would land on the hidden name, so no other is marked.
    draw_side(
      edit part,
      app.parent,
      if app.browser.is_in_hidden_folder() { :unmarked } else { :pointer },
    )
  })

  draw_within(edit frame, left_line + 1, middle_width, (edit part) => {
    order = app.browser.order
    draw_entries(edit part, app.browser.column, :highlight, entry => detail(entry, order, now))
  })

  draw_within(edit frame, right_line + 1, preview_width, (edit part) => {
    if app.prompt is none {
      draw_side(edit part, app.preview, :pointer)
    } else {
      draw_bookmarks(edit part, app)
    }
  })

  for y in 0..frame.rows {
    for x in [left_line, right_line] { put(edit frame, x, y, "│", muted) }
  }
}

// Each column is drawn on a frame of its own, so that nothing in it can spill into the next.
fn draw_within(edit frame: Frame, start: Size, width: Int, draw_part: fn(edit Frame)) {
  if width <= 0 { return }
  var part = Frame.new((width, frame.rows))
  draw_part(edit part)
  frame.put_frame(start, 0, part)
}

fn draw_bookmarks(edit frame: Frame, app: App) {
  if app.bookmarks.is_empty() { put(edit frame, 1, 0, "no bookmarks yet", muted) }
  for y, bookmark in app.bookmarks.entry_list().sorted_by(bookmark => bookmark.key) {
    put(edit frame, 1, y, "{bookmark.key}", accent)
    put(edit frame, 4, y, end_within(bookmark.value.path(), frame.columns - 4), Style {})
  }
}

type CursorMark = highlight | pointer | unmarked

fn draw_side(edit frame: Frame, side: Side, mark: CursorMark) {
  match side {
    :nothing => {}
    :folder(column) => draw_entries(edit frame, column, mark, _ => "")
    :file(preview) => for y, row in preview.rows(max(frame.columns - 1, 1), frame.rows) {
      put(edit frame, 1, y, row, Style {})
    }
    :note(note) => put_ends(edit frame, 0, " {note}", "", muted)
  }
}

fn draw_entries(edit frame: Frame, column: Column, mark: CursorMark, detail_of: fn(Entry) -> Text) {
  if column.entries.is_empty() { return put(edit frame, 1, 0, "empty folder", muted) }
  if column.total == 0 { return put(edit frame, 1, 0, "only dot files", muted) }
  if column.shown.is_empty() { return put(edit frame, 1, 0, "nothing matches", muted) }

  first = column.first_in_view(frame.rows)
  for y, entry in column.shown[first..].first_items(frame.rows) {
    has_cursor = first + y == column.cursor
    style = Style { ..style_of(entry), reverse: has_cursor and mark is :highlight }
    pointer = if has_cursor and mark is :pointer { "›" } else { " " }
    put_ends(edit frame, y, "{pointer}{label(entry)}", "{detail_of(entry)} ", style)
  }
}

// These are the marks of `ls -F`, so that kinds can be told apart without color.
fn label(entry: Entry) -> Text {
  link_mark = if entry.is_link { "@" } else { "" }
  folder_mark = if entry.kind is :folder { "/" } else { "" }
  "{entry.name}{link_mark}{folder_mark}"
}

// What follows an entry's name: its age if the folder is sorted by that, and otherwise its size.
fn detail(entry: Entry, order: Order, now: Moment) -> Text {
  text = match order.key {
    :name | :size => entry.size.map(size => printf.format_size(size, :decimal))
    :modified => entry.modified.map(modified => age(now - modified))
  }

  if text is some(known) { " {known}" } else { "" }
}

fn age(time: Duration) -> Text {
  if time <= -1m { return "future" }
  for (unit, name) in [(24h * 365, "y"), (24h, "d"), (1h, "h"), (1m, "min")] {
    if time >= unit { return "{time.seconds() / unit.seconds()} {name}" }
  }

  "now"
}

fn style_of(entry: Entry) -> Style {
  match entry.kind {
    :folder => Style { color: :blue, bold: true }
    :file => Style {}
    :special => Style { color: :yellow }
    :unknown => Style { color: :red }
  }
}
