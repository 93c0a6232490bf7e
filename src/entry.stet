// What a folder holds, and how it's narrowed.
import unicode

// A link has the kind of what it leads to. `special` is a pipe, a socket or a device, and `unknown`
// is a broken link or a name that can't be looked up.
pub type Kind = folder | file | special | unknown

// `key` is the name as it's searched and sorted, which is worked out once since a folder may be
// huge. Only a file has a `size`.
pub type Entry {
  pub readonly name: Text,
  pub readonly key: Text,
  pub readonly kind: Kind,
  pub readonly is_link: Bool,
  pub readonly size: Int?,
  pub readonly modified: Moment?,
}

pub fn Entry.new(
  name: Str,
  kind: Kind,
  is_link: Bool = false,
  size: Int? = none,
  modified: Moment? = none,
) -> Entry {
  Entry { name, key: search_key(name), kind, is_link, size, modified }
}

// Ignores case, and whether an accent is stored as part of its letter or after it.
pub fn search_key(text: Str) -> Text {
  if text.is_ascii() { text.lower_ascii() } else { unicode.fold_simple(unicode.nfc(text)) }
}

// Whether names that begin with a dot are left out of a column.
pub type Dots = shown | hidden

pub fn Dots.hides(self, name: Str) -> Bool { self is :hidden and name.starts_with(".") }

// What has been typed to narrow a folder, or to search a file.
pub type Filter { pub readonly typed: Text, pub readonly key: Text }

pub fn Filter.new(typed: Str) -> Filter { Filter { typed, key: search_key(typed) } }

pub type Typing = add(Text) | erase | clear

// Erasing takes off a whole character, with its accents.
pub fn Filter.after(self, typing: Typing) -> Filter {
  match typing {
    :add(text) => Filter.new(@typed + text)
    :erase =>
      Filter.new(unicode.first_graphemes(@typed, max(unicode.grapheme_count(@typed) - 1, 0)))
    :clear => Filter.new("")
  }
}

pub fn Filter.accepts(self, entry: Entry) -> Bool { @typed.is_empty() or entry.key.contains(@key) }

expect Filter.new("adm").accepts(Entry.new("README", :file))
expect Filter.new("CAFÉ").accepts(Entry.new("cafe\u{301}.txt", :file))
expect not Filter.new("rm").accepts(Entry.new("README", :file))
