# Notes

## Open question
- **May rule 8 be relaxed, to open a huge folder faster?** A healthy folder of 100,000 files should open in under a second, and takes about one, or more on a busy machine. Nearly all of that goes in handing each lookup to another thread, so that it can be given up. Looking up a local disk's plain files directly would take 0.4 seconds, but one that hung would freeze the screen, so the rule is kept.

## Rules that must always hold
1. Going back puts my cursor on the entry that I came through, however the folder has been sorted or filtered since.
2. Every place that I've visited keeps its own cursor and filter.
3. A file's contents decide its preview, whatever its name says.
4. No control character in a name or a file reaches my screen raw.
5. The history takes me through the folders that I visited, in order, and a bookmark takes me to the folder that I marked.
6. Quitting prints the folder where I ended up. After `cd "$(browse)"`, my shell is in it.
7. Looking around changes none of my files.
8. A disk that doesn't answer never freezes the screen for more than a few seconds for any one key.
9. Cancelling a wait changes nothing, even if the folder answers afterwards.

## Other rules
- A filter matches anywhere in a name, and ignores case but not accents. The cursor stays on its entry while that matches, and otherwise goes to the top, as it does if its entry is gone.
- Only the middle column is filtered. In the other two, › marks where the cursor would be.
- Going back clears a remembered filter if it would hide the entry that he came through.
- One order applies to every folder, with subfolders first and ties by name. Names that begin with a dot are shown like any others.
- A file is hex if its first 64 KiB have a NUL, or if over a tenth of their characters are invalid UTF-8 or unusual controls. So UTF-16 is hex. The preview doesn't scroll.
- Pipes, sockets, devices and the kernel's streams kmsg, trace_pipe and trace_pipe_raw are never read, wherever /proc and /sys are mounted. A file that isn't found, opened and read within 2 seconds is given up, and its preview says that it's busy.
- A side column whose folder isn't listed within 2 seconds says that it's busy, and is tried again when it's next read. In a folder that he opens, a name that isn't looked up within 2 seconds is listed as one that can't be looked up.
- Opening a folder has no time limit. Keys typed ahead act afterwards, in order, if it's listed within 2 seconds. Otherwise the status line says "Opening" until he arrives, and of all the keys that are waiting or typed meanwhile, Esc cancels, Ctrl-Q quits where he still is, and the rest are dropped. Cancelling a jump also closes its question.
- Ctrl-C doesn't wait for the keys typed before it, unless Esc or Ctrl-Q is among them. It also ends the wait for the starting folder.
- Control characters are drawn as pictures such as ␛, or as �. In a text preview, line breaks start a row and tab stops are 4 apart.
- The printed path has those stand-ins if standard output is a terminal. A pipe or a file gets its exact bytes and a newline, with a / between them if the path ends in a line feed.
- A link is marked with @. Once entered it stays in the path, so going up returns through it. Links in the starting path are resolved.
- A folder that can't be listed isn't entered, and the status line says why. Going up and the history pass over such a folder. If it's the starting folder, the program exits with 1.
- Going somewhere new drops the history's steps forward. Going up and jumping to a bookmark count as steps.
- A bookmark is a folder. Any letter will do, capitals are separate, and marking a letter again replaces it. Other commands and characters just cancel the question, except that Ctrl-Q and Ctrl-C still end the program.
- Changes on the disk show when a folder is next opened, or after Ctrl-R. If the current folder is gone by then, the status line says so and its old entries stay.
- A path or a filter that's too long for its row loses its start.
