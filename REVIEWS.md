# Reviews

## 2027-01-07, at 534c6b9

### What I tried
I ran the built program in tmux, on 4 cores. These were all right:
- Ctrl-D in all three columns, in a folder of only dot files, and inside a hidden folder.
- Paging down and up through files with lines around 64 KiB, CR LF, tabs, accents and emoji, at three widths. The rows joined up to the file, and a search found as many matches as Python counts.
- Searches in Greek, Korean and decomposed accents, and through 200 MB of random bytes. /proc/kallsyms.
- Dates thousands of years either way, screens down to 1 by 1, a starting folder that isn't UTF-8, bad arguments, a piped input, the program piped into itself, pastes, and Ctrl-Z inside `cd "$(browse)"`.

I didn't try a real dead mount, or folders that I may not read, since I ran as root.

### Bugs

**1. A very large folder in a side column freezes the screen well past its 2 seconds, and holds up Ctrl-C.**
- Input: a folder on a healthy tmpfs has the folders a, m and z, and m has 1,000,000 empty files. Start in that folder and press ↓.
- Right answer: after 2 seconds the cursor is on m and the right column says that it's busy. NOTES.md says so, and rule 8 allows only a few seconds for a key.
- It did: nothing changed for over 7 seconds, with no word on the status line, and only then did it say "it's busy". That's so each time the cursor lands on m. The time grows with the folder: 2.8 s for 300,000 files, and 4.4 s for 500,000.
- With the 1,000,000, Ctrl-C pressed 3 seconds after the ↓ took 2.8 s more to end the program. Starting in a small subfolder of m took 6 s, and Ctrl-D there 6.4 s. After Enter on m, Esc took "Opening" away at once, but the next key didn't act for 4.8 s.

**2. Once the reader has seen a log empty, its search misses what's written to it afterwards.**
- Input: open an ordinary app.log of 100 lines. Empty it, as logrotate's copytruncate does, and press ↓. Append 50 lines of `ERROR here`. Press ↓, type `error` and press Enter. Opening a log that's still empty does the same.
- Right answer: the new lines show, and the first `ERROR` is highlighted. NOTES.md says that every move and search "reads the file that has that name now". Its exception is for files that report no size "as in /proc and /sys", and this one always reports its true size.
- It did: it said "No more matches", and still showed "empty file" and 100%. ↓, Page Down, Home and Tab changed none of that. Only End or Ctrl-R brought the lines in. That exception could be read to cover an empty file, but a user is told, with no warning, that his log has no errors.

**3. Text with soft hyphens is wrapped at half the width, in the middle of words.** Nothing is lost.
- Input: open, at 80 columns, a file whose one line is `Die Ge-sell-schaft bit-tet um Ver-ständ-nis. ` four times, where each - is U+00AD. Text that's copied from a web page or a PDF often has them.
- Right answer: rows that fill the width, and break at a space or a soft hyphen. Without the soft hyphens, it takes two full rows.
- It did: six rows of 40 characters or fewer. The second is `nis. Die Ge-sell-schaft bit-tet um Ver-s`, and the third is just `tänd-nis.`. The preview does the same.
- Likewise, 60 times `a` and a Japanese space (U+3000) gives rows of 60 and 21 columns by turns.

### For the owner to decide
These are as NOTES.md says, or it leaves them open.
- **Going back can show dot files again everywhere.** This is NOTES.md's open question, and it doesn't take walking into a dot folder. Bookmark ~/.config, hide dot files in ~, jump to the bookmark and press Ctrl-O. They're all shown again, and the cursor is on .config and not where it was left.
- **A search can't find words in a UTF-16 file.** With `hello` saved as UTF-16, the hex rows show `h.e.l.l.o`, and a search for `hello` says "No more matches". Logs from Windows are often like that.
- **Quitting in a folder that has been removed** prints its path and exits with 0, so the `cd` of rule 6 fails. It could print the nearest folder above that's still there.

## 2027-01-07, at 95771c0

### What I tried
I looked where the review above didn't, and didn't try its three bugs again. The code hasn't changed since. I ran the built program in tmux. For a slow or dead disk, a launcher delayed or held the program's system calls on chosen paths, so I still haven't tried a real dead mount. These were all right:
- Folders that may not be listed or searched, and a file that may not be read, with root's power to ignore permissions dropped.
- Starting on a dead disk and pressing Ctrl-C, a folder of 40 dead names, a disk that dies under the reader, a resize while it's dead, and 3,000 names at 20 ms a lookup.
- Some 500 runs of 150 random keys, pastes and resizes, on names and files of odd Unicode and invalid bytes, from 1 to 80 columns. None crashed or said that it had met a bug.
- The time taken by 26 kinds of 64 KiB line, and by searches through 500 MB of Russian, Chinese and nearly pure ASCII.
- Sparse files up to 2^63 - 1 bytes (from 2^57 the reader refuses them), the most extreme dates, a path over 4,096 bytes, and a link to its own folder entered 45 times.
- Four signals, a closed terminal, a full standard output, and other terminals' codes for the keys.

### Bugs

**1. Holding a key down for three seconds can lock the program for a minute and a half, and Esc then stops Ctrl-C from ending it.**
- Input: a 2 GB log on a healthy disk has ten `ERROR` lines near its start. Open it, type `error`, and hold Enter to run through them, for 100 presses at about 30 a second. Let go. Press Esc, and a second later Ctrl-C.
- Right answer: the program ends within a few seconds. README.md says that Ctrl-C gives up, and that even a dead mount doesn't trap you. One second is enough to learn that there are no more matches.
- It did: it showed "No more matches" for 94 s, and then exited with 130. It never said "Searching", and neither key had any visible effect until then. Ctrl-Q in their place took 89 s, and Esc, Ctrl-Q and Ctrl-C together 98 s. Ctrl-C alone ends it at once, but only if it's the first that he tries.
- Likewise in the columns. The disk dies while I'm in a folder of 40 files, and I press ↓ 30 times, then Esc, then Ctrl-C. It ended 58 s later.
- NOTES.md lets Ctrl-C wait behind an Esc or a Ctrl-Q, and rule 8 speaks only of "any one key". I count it as a bug all the same, since those are the keys that the hints offer, and after one of them no key gets him out.

**2. A folder that was slow to look up can't be entered, and the reason given is "it's a folder".**
- Input: mnt has a folder nas, on a disk that takes 2.5 s to answer each call. Start in mnt, put the cursor on nas, and press Enter or →.
- Right answer: the status line says "Opening", and then I'm in nas. NOTES.md lets it be listed as a name that can't be looked up, but says that "Opening a folder has no time limit", and refuses only a folder that can't be listed. This one can be: starting the program in it lists it.
- It did: it said "Opening" for some seconds, and then "Can't open …/mnt/nas: it's a folder". It did the same after Ctrl-R, so while the disk is that slow there's no way in.
- It's enough for the disk to be slow once, as when it wakes from sleep. If nas didn't answer while mnt was listed, and answers at once now, every Enter still gets "it's a folder", until Ctrl-R.

### For the owner to decide
These are as NOTES.md says, or it leaves them open.
- **One dead name slows all its healthy neighbors.** With one dead mount in my home folder, entering any other folder there takes 2 seconds, and the left column then says only "it's busy". Going back up takes 2 seconds too, and drops the keys that I typed ahead.
- **A lone CR isn't a line break.** `one`, `two` and `three`, each ended by a CR, are shown as the one row `one␍two␍three␍`, in the preview and the reader. NOTES.md says that "line breaks start a row" without saying which. Old Mac files and logs of progress bars are like that.
