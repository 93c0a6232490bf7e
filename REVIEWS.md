# Reviews

## 2027-01-07, at 534c6b9

### What I tried
I ran the built program in tmux, on 4 cores. These were all right:
- Ctrl-D in all three columns, in a folder of only dot files, and inside a hidden folder.
- Paging down and up through files with lines around 64 KiB, CR LF, tabs, accents and emoji, at three widths. The rows joined up to the file, and a search found as many matches as Python counts.
- Searches in Greek, Korean and decomposed accents, and through 200 MB of random bytes. /proc/kallsyms.
- Dates thousands of years either way, screens down to 1 by 1, a starting folder that isn't UTF-8, bad arguments, a piped input, the program piped into itself, pastes, and Ctrl-Z inside `cd "$(browse)"`.

I didn't try a real dead mount, or folders that I may not read, since I ran as root.

### Bugs

**1. A very large folder in a side column freezes the screen well past its 2 seconds, and holds up Ctrl-C.**
- Input: a folder on a healthy tmpfs has the folders a, m and z, and m has 1,000,000 empty files. Start in that folder and press ↓.
- Right answer: after 2 seconds the cursor is on m and the right column says that it's busy. NOTES.md says so, and rule 8 allows only a few seconds for a key.
- It did: nothing changed for over 7 seconds, with no word on the status line, and only then did it say "it's busy". That's so each time the cursor lands on m. The time grows with the folder: 2.8 s for 300,000 files, and 4.4 s for 500,000.
- With the 1,000,000, Ctrl-C pressed 3 seconds after the ↓ took 2.8 s more to end the program. Starting in a small subfolder of m took 6 s, and Ctrl-D there 6.4 s. After Enter on m, Esc took "Opening" away at once, but the next key didn't act for 4.8 s.

**2. Once the reader has seen a log empty, its search misses what's written to it afterwards.**
- Input: open an ordinary app.log of 100 lines. Empty it, as logrotate's copytruncate does, and press ↓. Append 50 lines of `ERROR here`. Press ↓, type `error` and press Enter. Opening a log that's still empty does the same.
- Right answer: the new lines show, and the first `ERROR` is highlighted. NOTES.md says that every move and search "reads the file that has that name now". Its exception is for files that report no size "as in /proc and /sys", and this one always reports its true size.
- It did: it said "No more matches", and still showed "empty file" and 100%. ↓, Page Down, Home and Tab changed none of that. Only End or Ctrl-R brought the lines in. That exception could be read to cover an empty file, but a user is told, with no warning, that his log has no errors.

**3. Text with soft hyphens is wrapped at half the width, in the middle of words.** Nothing is lost.
- Input: open, at 80 columns, a file whose one line is `Die Ge-sell-schaft bit-tet um Ver-ständ-nis. ` four times, where each - is U+00AD. Text that's copied from a web page or a PDF often has them.
- Right answer: rows that fill the width, and break at a space or a soft hyphen. Without the soft hyphens, it takes two full rows.
- It did: six rows of 40 characters or fewer. The second is `nis. Die Ge-sell-schaft bit-tet um Ver-s`, and the third is just `tänd-nis.`. The preview does the same.
- Likewise, 60 times `a` and a Japanese space (U+3000) gives rows of 60 and 21 columns by turns.

### For the owner to decide
These are as NOTES.md says, or it leaves them open.
- **Going back can show dot files again everywhere.** This is NOTES.md's open question, and it doesn't take walking into a dot folder. Bookmark ~/.config, hide dot files in ~, jump to the bookmark and press Ctrl-O. They're all shown again, and the cursor is on .config and not where it was left.
- **A search can't find words in a UTF-16 file.** With `hello` saved as UTF-16, the hex rows show `h.e.l.l.o`, and a search for `hello` says "No more matches". Logs from Windows are often like that.
- **Quitting in a folder that has been removed** prints its path and exits with 0, so the `cd` of rule 6 fails. It could print the nearest folder above that's still there.
