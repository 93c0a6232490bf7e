// A file that's being read, and the user's place in it. A command whose read fails moves nothing.
import io
import ./column { Motion }
import ./disk { Snapshot, Source }
import ./entry { Filter, Typing }
import ./history { Direction }
import ./layout { Span }
import ./location { Location }
import ./page { Area, Form, Page }
import ./preview { Preview, sample_size }
import ./search

// `found` is the match that's highlighted.
pub type Reader {
  pub readonly file: Location,
  pub readonly page: Frozen<Page>,
  pub readonly query: Filter,
  pub readonly found: Span? = none,
  snapshot: Snapshot?,
  anchor: Anchor? = none,
}

// The byte that the page was laid out again around. Changes of one kind in a row share it, since
// taking each new top row's first byte would creep up the file.
type Anchor { change: Change, byte: Size }
type Change = form | size

// What's remembered of a file.
pub data Place { byte: Size = 0, query: Filter = Filter.new("") }

pub fn Reader.open(file: Location, place: Place, area: Area) -> Reader fails io.Error {
  disk.with_source(file, none, source => {
    form: Form = if Preview.of(source.read(0, sample_size)) is :hex(_) { :hex } else { :text }
    page = Frozen.of(Page.read(source, form, area, place.byte))
    Reader { file, page, query: place.query, snapshot: source.snapshot() }
  })
}

pub fn Reader.place(self) -> Place { Place { byte: @anchor?.byte else @top(), query: @query } }

pub fn Reader.is_cut(self) -> Bool { @snapshot is some(snapshot) and snapshot.is_cut }

fn Reader.top(self) -> Size { @page.bytes().start }

pub fn Reader.scroll(edit self, motion: Motion, area: Area) fails io.Error {
  // The screen may have changed size since the key was pressed, and no row may go by unseen.
  max_rows = if area == @page.area { area.height } else { 0 }
  (at, shift) = match motion {
    :up(rows) => (@top(), -min(rows, max_rows))
    :down(rows) => (@top(), min(rows, max_rows))
    :first => (0, 0)
    :last => (Size.largest(), 0)
  }

  @show(@page.form, area, at, shift, is_fresh: motion is :last)
}

pub fn Reader.reload(edit self, area: Area) fails io.Error {
  @show(@page.form, area, @top(), is_fresh: true)
}

pub fn Reader.switch_form(edit self, area: Area) fails io.Error {
  @lay_out_again(:form, if @page.form is :text { :hex } else { :text }, area)
}

pub fn Reader.refit(edit self, area: Area) fails io.Error {
  if area != @page.area { @lay_out_again(:size, @page.form, area) }
}

fn Reader.lay_out_again(edit self, change: Change, form: Form, area: Area) fails io.Error {
  // The top row's first byte stays on screen, or in a series, the byte that the first one kept.
  claim if succeeds {
    @anchor is some(kept)
      and (kept.byte >= @page.file_size or @page.shows(kept.byte))
      and if (old @anchor)?.change == change {
        @anchor == old @anchor
      } else {
        kept.byte == (old self).top()
      }
  }

  byte = if @anchor is some(anchor) and anchor.change == change { anchor.byte } else { @top() }
  @show(form, area, byte)
  @anchor = Anchor { change, byte }
}

pub fn Reader.edit_search(edit self, typing: Typing) {
  (@query, @found) = (@query.after(typing), none)
}

// Goes to the nearest match in that direction, or returns false if there's none.
pub fn Reader.find(edit self, direction: Direction, area: Area) -> Bool fails io.Error {
  claim if fails or not result { identical(self, old self) }

  self = disk.with_source(@file, @snapshot, source => {
    shown = @shown_in(source)
    (from, limit) = if @found_in(source) is some(found) and found.overlaps(shown) {
      (found.start + 1, found.start)
    } else {
      (shown.start, shown.end)
    }

    next = try match direction {
      :forward => search.first_from(source, @query, from)
      :back => search.last_before(source, @query, limit)
    }

    page = Page.read(source, @page.form, area, next.start, -(area.height / 2), next)
    some(@showing(source, page, next))
  }) else return false

  true
}

// Returns the part of the file that would be on screen now, since it may have shrunk or grown.
fn Reader.shown_in(self, source: Source) -> Span fails io.Error {
  if source.size() == @page.file_size { return @page.bytes() }
  Page.read(source, @page.form, @page.area, @top()).bytes()
}

// Returns the highlighted match, if the file still has it.
fn Reader.found_in(self, source: Source) -> Span? fails io.Error {
  if @found is some(found) and search.is_match(source, @query, found) { found } else { none }
}

// With `is_fresh`, even a file that's held as a snapshot is read again.
fn Reader.show(edit self, form: Form, area: Area, at: Size, shift: Int = 0, is_fresh: Bool = false)
    fails io.Error {
  claim if fails { identical(self, old self) }

  self = disk.with_source(@file, if is_fresh { none } else { @snapshot }, source => {
    kept = @found_in(source)
    @showing(source, Page.read(source, form, area, at, shift, kept), kept)
  })
}

fn Reader.showing(self, source: Source, take page: Page, found: Span?) -> Reader {
  Reader { file: @file, page: Frozen.of(page), query: @query, found, snapshot: source.snapshot() }
}
