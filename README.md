# browse

A folder browser for the terminal. It shows the parent folder, the current folder and a preview side by side, and remembers the cursor and the filter in every folder that you visit. A file is previewed as wrapped text or as hex, according to its first bytes. Quitting prints the folder where you ended up.

    stet release -o out/browse    # builds it
    out/browse                    # starts in the current folder
    out/browse /usr/share         # starts in that one
    cd "$(out/browse)"            # leaves your shell where you ended up

| Key | What it does |
|-|-|
| ↑ ↓, Page Up, Page Down, Home, End | Move the cursor |
| → or Enter | Enter the folder under the cursor |
| ← | Go up to the parent folder |
| Any character | Narrow the middle column to names that contain what you type |
| Backspace, Ctrl-U | Erase one character of the filter, or all of it |
| Tab, Shift-Tab | Sort by name, size or age, and reverse the order |
| Ctrl-O or Alt-←, Ctrl-F or Alt-→ | Step back and forward in the history |
| Ctrl-K and a letter | Bookmark this folder |
| Ctrl-G and a letter | Go to that bookmark |
| Ctrl-R | Read the folder again |
| Esc | Clear the filter, or quit if there's none |
| Ctrl-Q | Quit |
| Ctrl-C | Give up: print nothing, and exit with 130 |

## What's proved
- After going up, or stepping back to a folder from which you entered another, the cursor is on the entry that you came through, in any order and under any filter, as long as that entry is still listed.
- Changing folders loses no other folder's cursor or filter. A folder that's opened with no entry to come back through gets its own again, unless the cursor's entry is gone.
- Sorting keeps every entry, the filter and the cursor's entry.
- A step in the history is exactly one step, and a jump reaches the folder that was marked, unless a listing fails.
- A file that has been read is previewed by a function of its first bytes alone. If those have a NUL it's hex, and if they're ordinary UTF-8 it's text.
- No text that the browser draws has a control character in it.

The compiler also checks that the program only reads files, and never changes one.

## What's only tested
Which key does what, reading the disk, which names a filter matches, the sort orders, previews of files that are neither of those two kinds, wrapping, hex rows, the layout and the slide. So are the path that's printed on quitting and the error messages, including their control characters. src/model.tests compares the screen with a plain model after random keys, and the scripts in test/ run the built program on hostile names, pipes and a folder of 100,000 files.

The disk is read between keys, so the screen waits for a slow one. A folder of 100,000 files takes about a third of a second. The time limit on reading a preview isn't tested.

## The code
| In src/ | What it has |
|-|-|
| main | The command line, the terminal and the printed path |
| keys, view, slide | What each key does, and what's drawn |
| app | Carrying out each command, and the bookmarks |
| browser, column, history | Where the user is, and what's remembered |
| location, entry, order | Paths, entries, filters and sorting |
| preview, printable | Text or hex, and stand-ins for control characters |
| disk | All reading of files |
