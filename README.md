# browse

A folder browser for the terminal. It shows the parent folder, the current folder and a preview side by side, and remembers the cursor and the filter in every folder that you visit. A file is previewed as wrapped text or as hex, according to its first bytes, and you can open it to read and search all of it. Quitting prints the folder where you ended up.

    stet release -o out/browse    # builds it
    out/browse                    # starts in the current folder
    out/browse /usr/share         # starts in that one
    cd "$(out/browse)"            # leaves your shell where you ended up

| Key | What it does |
|-|-|
| ↑ ↓, Page Up, Page Down, Home, End | Move the cursor |
| → or Enter | Enter the folder under the cursor, or read the file |
| ← | Go up to the parent folder |
| Any character | Narrow the middle column to names that contain what you type |
| Backspace, Ctrl-U | Erase one character of the filter, or all of it |
| Tab, Shift-Tab | Sort by name, size or age, and reverse the order |
| Ctrl-D | Hide the names that begin with a dot, in every column and folder, or show them again |
| Ctrl-O or Alt-←, Ctrl-F or Alt-→ | Step back and forward in the history |
| Ctrl-K and a letter | Bookmark this folder |
| Ctrl-G and a letter | Go to that bookmark |
| Ctrl-R | Read the folder again |
| Esc | Clear the filter, or quit if there's none. While the status line says "Opening" or "Working", cancel that |
| Ctrl-Q | Quit |
| Ctrl-C | Give up: print nothing, and exit with 130 |

Going back, whether by going up or by a step back in the history, puts the cursor on the entry that you came through. If that's a hidden one, dot files are shown again. Bookmarks last for one run, and the program writes no file.

## Reading a file
The reader replaces the columns, and opens in the form that the file's preview has. The status line gives the percentage of the file up to the end of the screen.

| Key | What it does |
|-|-|
| ↑ ↓, Page Up, Page Down, Home, End | Scroll. End shows a growing log's newest lines |
| Tab | Switch between text and hex |
| Any character, Backspace, Ctrl-U | Edit the search, which ignores case as a filter does |
| Enter, Ctrl-P | Find the next match, or the previous one |
| Ctrl-R | Read the file again |
| ← | Return to the columns |
| Esc | Clear the search, or return if there's none. While the status line says "Opening", "Reading" or "Searching", cancel that |
| Ctrl-Q, Ctrl-C | Quit or give up, as in the columns |

Each file keeps its place and search for the run. Every move and search reads the file as it is now, even a log that has been emptied. A move reads only the part around the screen, so 10 GiB is as quick as a small file. A search has no time limit. It covers about 1 GB of ASCII a second, but only some 30 MB of random bytes. A file that reports no size, as in /proc, is shown up to 16 MiB. One in /proc or /sys is only read again by End and Ctrl-R.

## When the disk is slow
A dead mount doesn't trap you. A side column that isn't read within 2 seconds says that it's busy. A name that doesn't answer within 2 seconds is listed with no size, as one that can't be looked up.

What you ask for has no time limit, whether that's opening a folder or a file, reading or searching. After 2 seconds, the status line says what's under way. It does the same once a key that you typed ahead has waited 3 seconds for its turn, as a held key may. This is called a *wait*. During one, Esc cancels the command, Ctrl-Q and Ctrl-C end the program, and other keys are dropped. So those two end it within 5 seconds, whatever you typed before.

## Limits
- A search can't find words in a UTF-16 file, which is shown as hex.
- If your folder has been removed, quitting still prints its path, so the shell's `cd` fails.
- One dead name slows its neighbors. With a dead mount in your home folder, entering any other folder there takes 2 seconds, and the left column then only says that it's busy. Going back up takes 2 seconds too, and drops the keys that you typed ahead.

## What's proved
These rules are proved of the browser's commands and of what it remembers. Which key gives which command is only tested, and so is how all that is drawn, apart from control characters. The first six hold after every command in the columns that isn't cancelled.

- **Going back.** After going up, or stepping back to a folder from which you entered another, the cursor is on the entry that you came through, if the folder still has it. That's so in any order and under any filter.
- **Cursors and filters.** No command changes the cursor or filter of any folder but the one where you end up. That one keeps its filter, unless you edit it or it would hide the entry that you're going back to. It keeps its cursor too, unless you move it or go back there, or its entry is gone, filtered out or hidden.
- **Moving.** Going up reaches the nearest folder above, and a step the nearest place in the history. Each passes over a folder only if listing that folder failed. Entering and jumping reach the folder that you asked for, unless listing it failed. That includes a name that wasn't listed as a folder, if opening it says that it is one. No other command moves you, and each move that isn't a step is added to the history.
- **Bookmarks.** Marking sets that letter to the current folder. Nothing else adds, changes or loses a bookmark.
- **Dot files.** They're shown at the start. Ctrl-D hides or shows them, unless a bookmark's question is open, and never changes your folder, filter, order, history or bookmarks. Nothing else hides them, and only going back onto one shows them again. While they're hidden, no column has one. No other name is ever left out, except by the filter.
- **The columns.** The left column is the parent folder, and the right one is for the entry under the cursor. Both are read again on a new order, Ctrl-D or a reload, and whenever a folder is opened, even the one that you were in. A folder's column has every entry in the chosen order, apart from those that are filtered out or hidden. If a side's folder can't be listed, or takes too long, that side has a note instead.
- **Previews.** For a file under the cursor, the first 64 KiB are asked for. Unless that read fails, the bytes that come back alone decide the preview. If they have a NUL it's hex, and if they're UTF-8 with no control characters but tabs and line breaks it's text. A single lookup calls a name a file exactly when the system does, but that the column gets that answer is only tested.
- **Reading.** Opening a file, and each command in the reader, leaves your folder, cursors, filters, order, history and bookmarks as they were, and dot files hidden or shown. In the reader, only Ctrl-Q quits and prints the folder. A read that fails, or a search that finds nothing, leaves the rows as they were.
- **The reader's screen.** Each row starts at the byte where the row above ends, and the screen is full unless it has all of the file as it was last read. Tab and resizing keep the top row's first byte on screen, if the file still has it. Several in a row keep the byte that the first one kept. Two parts of this are checked on every read instead of proved: that one line's rows meet the next's, and that the byte to keep has a row. That a row shows the text of its bytes is only tested.
- **Cancelling.** During a wait, Esc and Ctrl-Q cancel it, and only Ctrl-Q is kept to act afterwards. Beginning a wait changes nothing but a question or a message. While a command stands cancelled, nothing that it finds is kept. That it stays cancelled until it ends, and when a slow folder or file begins a wait, are only tested.
- **Keys typed ahead.** The key that starts is the oldest one waiting, unless that has waited 3 seconds, and then only Ctrl-Q can start. Checking on a key that has waited that long begins a wait, which keeps no key but Ctrl-Q. Neither of those drops a Ctrl-Q. That the check is made on time is only tested.
- **Huge folders.** A listing looks names up in batches of a fixed size, and before each but the last it checks that its time isn't up. How long that, or anything else, takes is only tested.
- **Control characters.** No text that the browser draws has one. Nor has the path that's printed to a terminal.
- **Quitting.** Quitting prints one path, and no other ending prints any. A pipe or a file gets it exactly, with a / after it just when it ends in a line feed, so `$(…)` strips nothing from it. That it's the folder which you last saw is only tested.

The compiler also checks that the program only reads files and runs no other program, that the view draws only through the function that's proved, and that nothing else is printed but the help and the error messages.

The proofs trust Stet's libraries, and say nothing of a call that panics or never returns.

## What's only tested
- Which key gives which command, and what the commands do to the cursor, the filter's text and the choice of order.
- That the cursor goes to the top when its entry is hidden, and what the heading, the counts and an all-hidden column say.
- That commands run in the order in which they were typed, and that the folder which is printed is the last one shown.
- Which names a filter matches, and how case is ignored in matching and sorting.
- Spelling a folder as a path, for the disk and for printing.
- Reading the disk: that the bytes are the file's first ones, that no file is refused for its name other than the kernel's streams, that pipes and devices aren't read, which entries are folders, and their sizes and ages.
- In the reader: which move each command makes, that a row's text is that of its bytes, that one screen follows on from the last as you scroll, the form that a file opens in, the percentage, and each file's place and search.
- What a search finds and highlights, files that change or report no size, and the time and memory that large files take.
- Every time limit, and that the screen answers while the disk doesn't. That's tested on a simulated disk that stops answering, and not on a real dead mount.
- Previews of files that are neither of the two kinds above, such as UTF-8 that the 64 KiB cut in the middle of a character.
- Wrapping, hex rows, the layout and the slide, and that the last frame is only reused while it's up to date.
- The exit codes and error messages, including their control characters.

src/model.tests compares all three columns, the heading, the counts and the reader with a plain model after random keys, while folders are locked and unlocked. The scripts in test/ run the built program on hostile names, pipes, a removed file that's still open, files of 10 GiB, a held key, a flood of keys and a folder of 1,000,000 files.

Other threads make the calls on the disk, so that they can be given up. That's slower: a folder of 100,000 files takes about a second and one of 1,000,000 about ten, and longer on a busy machine. Another thread sorts the current folder too. Filtering it pauses the screen for about 0.15 seconds per million names.

## The code
| In src/ | What it has |
|-|-|
| main | The command line, the terminal and the printed path |
| keys, view, slide | What each key does, and what's drawn |
| desk | Running commands beside the screen: keys typed ahead, waits and cancels |
| app | Carrying out each command, and the bookmarks |
| app_reading, reader | The reader's commands, and the place and search in a file |
| page, block, search | Reading a screenful from anywhere in a file, and finding matches |
| app_rules | The terms that app's claims use |
| browser, column, history | Where the user is, and what's remembered |
| location, entry, order | Paths, entries, filters, dot files and sorting |
| preview, printable | Text or hex, and stand-ins for control characters |
| layout, characters | Wrapped rows and hex rows, and the bytes that they stand for |
| disk, disk_source | All reading of files |
