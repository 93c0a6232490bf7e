# Notes

## Rules that must always hold
1. Going back puts my cursor on the entry that I came through, however the folder has been sorted or filtered since.
2. Every place that I've visited keeps its own cursor and filter.
3. A file's contents decide its preview, whatever its name says.
4. No control character in a name or a file reaches my screen raw.
5. The history takes me through the folders that I visited, in order, and a bookmark takes me to the folder that I marked.
6. Quitting prints the folder where I ended up. After `cd "$(browse)"`, my shell is in it.
7. Looking around changes none of my files.
8. A disk that doesn't answer never freezes the screen for more than a few seconds for any one key.
9. Cancelling a wait changes nothing, even if the folder or the file answers afterwards.
10. Scrolling through an unchanged file, in either direction, shows all of it, in order, with nothing skipped or doubled.
11. Reading a file never changes my folder, cursor, filter, order, history or bookmarks.
12. Pressing Ctrl-D never changes my folder, filter, order, history or bookmarks.
13. Ctrl-D never hides a name that doesn't begin with a dot.
14. However many keys I've typed ahead, I can always get out within a few seconds, and Ctrl-Q prints the folder that I last saw.
15. A search of an ordinary file never says "No more matches" when the file has one in that direction as the search begins.

## Other rules
- A filter matches anywhere in a name, and ignores case but not accents. The cursor stays on its entry while that matches, and otherwise goes to the top, as it does if its entry is gone.
- Only the middle column is filtered. In the other two, › marks where the cursor would be. The left one has no › while the current folder's own name is hidden.
- Going back clears a remembered filter if it would hide the entry that he came through, and shows dot files again, everywhere, if that entry is a hidden one. No other move shows them, even one into a hidden folder.
- One order applies to every folder, with subfolders first and ties by name. Names that begin with a dot are sorted like any others.
- Ctrl-D hides or shows the names that begin with a dot, in all three columns and every folder. Each run starts with them shown. While they're hidden, the heading says "dots hidden", and moving, filtering and the counts leave them out, even if the filter begins with a dot.
- A cursor whose entry is hidden goes to the top, at Ctrl-D or when he next opens that folder. Until then the folder remembers the hidden entry.
- A column whose entries are all hidden says "only dot files", whatever the filter.
- The hints fit in 80 columns.
- A file is hex if its first 64 KiB have a NUL, or if over a tenth of their characters are invalid UTF-8 or unusual controls. So UTF-16 is hex. The preview doesn't scroll.
- Pipes, sockets, devices and the kernel's streams kmsg, trace_pipe and trace_pipe_raw are never read, wherever /proc and /sys are mounted. A file that isn't found, opened and read within 2 seconds is given up, and its preview says that it's busy.
- A side column whose folder isn't listed within 2 seconds, however large it is, says that it's busy, and is tried again when it's next read. In a folder that he opens, a name that isn't looked up within 2 seconds is listed as one that can't be looked up.
- Enter or → on a name that wasn't listed as a folder opens whatever it turns out to be, with no time limit. A folder is entered, a file is read, and otherwise the status line says why not.
- Opening a folder has no time limit. Keys typed ahead act afterwards, in order, if it's listed within 2 seconds. Otherwise the status line says "Opening" until he arrives, and of all the keys that are waiting or typed meanwhile, Esc cancels, Ctrl-Q quits where he still is, and the rest are dropped. Cancelling a jump also closes its question.
- Once any key has waited 3 seconds for its turn, the command that's under way becomes such a wait too. If it isn't opening, reading or searching, the status line says "Working in" and the folder. The wait ends with that command, which may be at once. Keys whose turn comes sooner act in order.
- Ctrl-C doesn't wait for the keys typed before it, unless Esc or Ctrl-Q is among them. It also ends the wait for the starting folder.
- Even in or beside a huge folder, Ctrl-C and the key after a cancel act within a second.
- Ctrl-Q and Ctrl-C end the program within 5 seconds. They work with Alt too, since that's how they arrive straight after an Esc.
- Control characters are drawn as pictures such as ␛, or as �. In text, LF and CR LF start a row, but a lone CR isn't a line break. Tab stops are 4 apart.
- Wrapped rows fill the width. Spaces of any width may pass the edge. A soft hyphen takes a column wherever it is, and a row may end after it.
- The printed path has those stand-ins if standard output is a terminal. A pipe or a file gets its exact bytes and a newline, with a / between them if the path ends in a line feed.
- A link is marked with @. Once entered it stays in the path, so going up returns through it. Links in the starting path are resolved.
- A folder that can't be listed isn't entered, and the status line says why. Going up and the history pass over such a folder. If it's the starting folder, the program exits with 1.
- Going somewhere new drops the history's steps forward. Going up and jumping to a bookmark count as steps.
- A bookmark is a folder. Any letter will do, capitals are separate, and marking a letter again replaces it. Other commands and characters just cancel the question, except that Ctrl-Q and Ctrl-C still end the program.
- Changes on the disk show when a folder is next opened, or after Ctrl-R. Ctrl-D reads the side columns again, as a change of order does. If the current folder is gone by then, the status line says so and its old entries stay.
- A path, a filter or a search that's too long for its row loses its start.

In the reader:
- A file opens in the form that its first 64 KiB give it at that moment. After that only Tab changes the form, even if the file is replaced.
- The percentage is of the file's bytes up to the end of the screen, rounded down. Scrolling stops when the last row is at the bottom.
- Tab and resizing keep the top row's first byte on screen. Several Tabs in a row, or several resizes, keep the byte that the first one kept.
- A line over 64 KiB may have an extra row break every 64 KiB, between two characters. There and in a search, a letter with its accents or a joined emoji is one character, unless it's over 256 bytes.
- A search matches the file's own text, and not its stand-ins or hex digits. Matches may overlap, and in hex both the digits and the letters are highlighted.
- A search goes on from the highlighted match if any of that is on screen. Otherwise Enter finds the first match that starts at or below the screen's top, and Ctrl-P the last that starts at or above its bottom. If the file has changed, that's the screen as it would be now. The row where the match starts is centered.
- A match stays highlighted until he edits the search or leaves, or the file no longer has it there.
- Every move, search, Tab and resize reads the file that has that name now, even if it was empty. If his place is past its end, he sees its end. If a read fails, the status line says why, and the old rows stay. If those were for another screen size, the next scroll only fits them to this one.
- A file that reports no size, or more than it holds, is read whole, up to 16 MiB. The status line says if it's cut. If it has no disk under it and goes on reporting that size, as in /proc and /sys, it's read again only by opening, End and Ctrl-R.
- A file's place and search are kept by its path. →, Shift-Tab, Ctrl-D, and the history and bookmark keys do nothing.
- Opening, reading and searching are waited for as a folder is, with no time limit.
