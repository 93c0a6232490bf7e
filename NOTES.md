# Notes

## Rules that must always hold
1. Going back puts my cursor on the entry that I came through, however the folder has been sorted or filtered since.
2. Every folder that I've visited keeps its own cursor and filter.
3. A file's contents decide its preview, whatever its name says.
4. No control character in a name or a file reaches my screen raw.
5. The history takes me through the folders that I visited, in order, and a bookmark takes me to the folder that I marked.
6. Quitting prints the folder where I ended up. After `cd "$(browse)"`, my shell is in it.
7. Looking around changes none of my files.
8. I'm never trapped. A disk that doesn't answer never freezes the screen for more than a few seconds for any one key. However many keys I've typed ahead, I can get out within a few seconds, and Ctrl-Q prints the folder that I last saw. Cancelling a wait changes nothing, even if the folder or the file answers afterwards.
9. Ctrl-D never hides a name that doesn't begin with a dot, and never changes my folder, filter, order, history or bookmarks.
10. Reading a file never changes my folder, cursor, filter, order, history or bookmarks.
11. Scrolling through an unchanged file, in either direction, shows all of it, in order, with nothing skipped or doubled.
12. A search of an ordinary file never says "No more matches" when the file has one in that direction as the search begins.

## Other rules
These add to SPEC.md and README.md.

### The columns
- **Filters.** A filter matches anywhere in a name, and ignores case but not accents. Only the middle column is filtered, and in the other two › marks where the cursor would be. Going back clears a remembered filter that would leave out the entry that I came through.
- **The cursor** stays on its entry while that's shown. It goes to the top if the entry is gone, filtered out or hidden. A folder that I'm not in remembers a hidden entry until I next open it.
- **Order.** One order applies to every folder, with subfolders first and ties by name.
- **Dot files.** Each run starts with them shown. While they're hidden, the heading says "dots hidden", and moving, filtering and the counts leave them out, even if the filter begins with a dot. A column that has nothing else says "only dot files", whatever the filter, and the left column has no › if my folder's own name is hidden. Going back onto a hidden entry shows them again everywhere, but no other move does, even one into a hidden folder.
- **Opening.** Enter or → on a name that wasn't listed as a folder opens whatever it turns out to be, or the status line says why not. A folder that can't be listed isn't entered, and the status line says why. Going up and the history pass over such a folder. If it's the starting folder, the program exits with 1.
- **Links** are marked with @. Once entered, a link stays in the path, so going up returns through it. Links in the starting path are resolved.
- **History.** Going somewhere new drops the steps forward. Going up and jumping to a bookmark count as steps.
- **Bookmarks.** Any letter will do, capitals are separate, and marking a letter again replaces it. Other commands and characters just cancel the question, except that Ctrl-Q and Ctrl-C still end the program.
- **Changes on the disk** show when a folder is next opened, or after Ctrl-R. Ctrl-D and a change of order read the side columns again. If the current folder is gone, the status line says so and its old entries stay.
- **Previews.** A file is hex if its first 64 KiB have a NUL, or if over a tenth of their characters are invalid UTF-8 or unusual controls. Pipes, sockets, devices and the kernel's streams kmsg, trace_pipe and trace_pipe_raw are never read, wherever /proc and /sys are mounted.

### Slow disks
- **What's given up.** A side column has 2 seconds to list its folder, however large that is, or to find, open and read its file. One that was too slow is tried again when it's next read.
- **Waits.** Keys that I type ahead act in order, unless a wait begins first. It then treats them as typed during it. A wait lasts until its command ends, which may be at once, and says "Working in" and the folder if the command isn't opening, reading or searching. After Ctrl-Q in a wait I'm where I was before it, and cancelling a jump also closes its question. Even in or beside a huge folder, the key after a cancel acts within a second.
- **Ctrl-C** doesn't wait for the keys typed before it, unless Esc or Ctrl-Q is among them. It acts within a second in or beside a huge folder, and also ends the wait for the starting folder. It and Ctrl-Q work with Alt too, since that's how they arrive straight after an Esc.

### What's drawn and printed
- **Control characters** are drawn as pictures such as ␛, or as �. In text, LF and CR LF start a row, but a lone CR doesn't. Tab stops are 4 apart.
- **Wrapped rows** fill the width. Spaces of any width may pass the edge. A soft hyphen takes a column wherever it is, and a row may end after it.
- **Fitting.** A path, a filter or a search that's too long for its row loses its start. The hints fit in 80 columns.
- **The printed path** has the stand-ins for control characters if standard output is a terminal. A pipe or a file gets its exact bytes and a newline, with a / between them if the path ends in a line feed.

### The reader
- **Form.** A file opens as text or hex according to its first 64 KiB at that moment. After that only Tab changes the form, even if the file is replaced.
- **Place.** A file's place and search are kept by its path. The percentage is of bytes, rounded down. Scrolling stops when the last row is at the bottom. Tab and resizing keep the top row's first byte on screen, and several Tabs in a row, or several resizes, keep the byte that the first one kept.
- **Long lines.** A line over 64 KiB may have an extra row break every 64 KiB, between two characters. There and in a search, a letter with its accents or a joined emoji is one character, unless it's over 256 bytes.
- **Matches.** A search matches the file's own text, and not its stand-ins or hex digits. Matches may overlap, and in hex both the digits and the letters are highlighted. A match stays highlighted until I edit the search or leave, or the file no longer has it there.
- **Where a search starts.** It goes on from the highlighted match if any of that is on screen. Otherwise Enter finds the first match that starts at or below the screen's top, and Ctrl-P the last that starts at or above its bottom. If the file has changed, that's the screen as it would be now. The row where the match starts is centered.
- **Files that change.** Every move, search, Tab and resize reads the file that has that name now. If my place is past its end, I see its end. If a read fails, the status line says why, and the old rows stay. If those were for another screen size, the next scroll only fits them to this one.
- **Files with no true size.** A file that reports no size, or more than it holds, is read whole, and the status line says if it's cut at 16 MiB. If it has no disk under it and goes on reporting that size, as in /proc and /sys, it's read again only by opening, End and Ctrl-R.
- **Other keys.** →, Shift-Tab, Ctrl-D, and the history and bookmark keys do nothing.
