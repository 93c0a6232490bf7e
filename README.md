# browse

browse lets you look around a machine's folders from a terminal, without typing paths. It shows the parent folder, the current folder and a preview side by side, and remembers the cursor and the filter in every folder that you visit. A file is previewed as wrapped text or as hex, according to its first bytes, and you can open it to read and search all of it. Quitting prints the folder where you ended up, so that your shell can go there.

## Try it
From the top of this project, make a few folders, build the program and start it:

    mkdir -p /tmp/demo/garden/pond /tmp/demo/garden/shed
    echo "a spade, a rake and a ball of string" > /tmp/demo/garden/shed/tools.txt
    stet build -o out/browse
    cd "$(out/browse /tmp/demo/garden)"

Type `sh`, which narrows the middle column to shed, and press → to enter it. Apart from its empty rows, a screen of 80 columns then looks like this:

     /tmp/demo/garden/shed                                                   A to Z
     pond/          │ tools.txt        37 B │ a spade, a rake and a ball of string
    ›shed/          │                       │
     Type to filter                                                             1/1
     ←↓↑→ move  Tab sort  ^O back  ^F forward  ^K mark  ^G go to  ^D dots  Esc quit

Press Esc to quit. Your shell is now in the shed, and `pwd` prints `/tmp/demo/garden/shed`.

If you name no folder, browse starts in the current one. To build a copy to keep, run `stet release -o out/browse`, which proves and tests it first.

## The columns
| Key | What it does |
|-|-|
| ↑ ↓, Page Up, Page Down, Home, End | Move the cursor |
| → or Enter | Enter the folder under the cursor, or read the file |
| ← | Go up to the parent folder |
| Any character | Narrow the middle column to names that contain what you type |
| Backspace, Ctrl-U | Erase one character of the filter, or all of it |
| Tab, Shift-Tab | Sort by name, size or age, and reverse the order |
| Ctrl-D | Hide the names that begin with a dot, in every column and folder, or show them again |
| Ctrl-O or Alt-←, Ctrl-F or Alt-→ | Step back and forward in the history |
| Ctrl-K and a letter | Bookmark this folder |
| Ctrl-G and a letter | Go to that bookmark |
| Ctrl-R | Read the folder again |
| Esc | Clear the filter, or quit if there's none. While the status line says "Opening" or "Working", cancel that |
| Ctrl-Q | Quit |
| Ctrl-C | Give up: print nothing, and exit with 130 |

Going back, whether by going up or by a step back in the history, puts the cursor on the entry that you came through. Bookmarks last for one run, and the program writes no file.

## Reading a file
The reader replaces the columns, and opens in the form that the file's preview has. The status line gives the percentage of the file up to the end of the screen.

| Key | What it does |
|-|-|
| ↑ ↓, Page Up, Page Down, Home, End | Scroll. End shows a growing log's newest lines |
| Tab | Switch between text and hex |
| Any character, Backspace, Ctrl-U | Edit the search, which ignores case as a filter does |
| Enter, Ctrl-P | Find the next match, or the previous one |
| Ctrl-R | Read the file again |
| ← | Return to the columns |
| Esc | Clear the search, or return if there's none. While the status line says "Opening", "Reading" or "Searching", cancel that |
| Ctrl-Q, Ctrl-C | Quit or give up, as in the columns |

Each file keeps its place and search for the run. Every move and search reads the file as it is now, even a log that has been emptied. The exception is a file in /proc or /sys, which only End and Ctrl-R read again. A move reads only the part around the screen, so 10 GiB is as quick as a small file.

## When the disk is slow
A dead mount doesn't trap you. A side column that isn't read within 2 seconds says that it's busy. A name that doesn't answer within 2 seconds is listed with no size, as one that can't be looked up.

What you ask for has no time limit, whether that's opening a folder or a file, reading or searching. After 2 seconds, the status line says what's under way. It does the same once a key that you typed ahead has waited 3 seconds for its turn, as a held key may. This is called a *wait*. During one, Esc cancels the command, Ctrl-Q and Ctrl-C end the program, and other keys are dropped. So those two end it within 5 seconds, whatever you typed before.

## Limits
- A search can't find words in a UTF-16 file, which is shown as hex.
- A search covers about 1 GB of ASCII a second, but only some 30 MB of random bytes.
- A file that reports no size, as in /proc, is only shown up to 16 MiB.
- A folder of 100,000 files takes about a second to list, and one of 1,000,000 ten seconds or more. Filtering pauses the screen for about 0.15 seconds per million names.
- If your folder has been removed, quitting still prints its path, so the shell's `cd` fails.
- One dead name slows its neighbors. With a dead mount in your home folder, entering any other folder there takes 2 seconds, and the left column then only says that it's busy. Going back up takes 2 seconds too, and drops the keys that you typed ahead.

## What's proved
The compiler proves the following for every input. The proofs are about the commands and what they remember, so they don't cover which key gives which command, or how the result is drawn. They trust Stet's libraries, and say nothing of a command that crashes or never ends.

- **Going back** puts the cursor on the entry that you came through, if the folder still has it, in any order and under any filter.
- **Cursors and filters** are remembered. A command changes them only in the folder where you end up.
- **Moving** takes you to the folder that you asked for, and passes over a folder or refuses it only if listing it failed. The history steps through the folders that you visited, in order.
- **A bookmark** is the folder where you marked it, until you mark that letter again.
- **Hiding dot files** leaves out the names that begin with a dot, and no others. Ctrl-D never changes your folder, filter, order, history or bookmarks.
- **The columns** are for the parent folder, the current folder and the entry under the cursor. Each folder that could be listed is shown in the chosen order, and lacks only the entries that are filtered out or hidden.
- **A file's preview** depends only on its first bytes, if they could be read, and not on its name. It's hex if they have a NUL, and text if they're UTF-8 with no control characters but tabs and line breaks.
- **Reading a file** changes none of your folder, cursors, filters, order, history or bookmarks. A read that fails, or a search that finds nothing, doesn't move you in the file.
- **The reader's screen** skips and repeats none of the bytes that it covers. Tab and resizing keep its first byte in view, if the file still has it. Both rest in part on checks that are made on every read.
- **During a wait,** Esc and Ctrl-Q cancel the command, and other keys are dropped. A cancelled command's result is thrown away.
- **A key that's typed ahead** doesn't act if its turn comes 3 seconds late. Ctrl-Q is the exception, and is never dropped for that.
- **No control character** is in any text that's drawn, or in a path that's printed to a terminal.
- **Quitting** prints one path, and no other ending prints any. A pipe gets it in a form from which `$(…)` strips nothing.

The compiler also checks that the program changes no file and runs no other program.

## What's only tested
Everything else is only tested. That includes:
- What each key does, that keys act in the order in which you typed them, and that the printed folder is the last one that you saw.
- What's drawn: the layout, the slide, wrapping, hex rows, counts and messages.
- Which names a filter matches, and what a search finds and highlights.
- That scrolling goes on from the last screen, and that a row shows the text of its bytes.
- Reading the disk: that a preview gets the file's first bytes, that pipes and devices are left alone, which entries are files and which are folders, and files that change.
- The choice of text or hex for a file with other control characters, or invalid UTF-8.
- Every time limit, when a wait begins, speed, memory and the exit codes. Slow and dead disks are simulated, so a real dead mount is untried.

To check it all, run `stet prove --thorough` and then `stet test --thorough --scripts`.

## The code
A key takes this path. `view` turns it into an `Input` and leaves it on the desk. When its turn comes, `worker.run_on_copy` gives it to `App.route`, which makes it a command for `run_in_columns` or `run_in_reader`.

| In src/ | What it has |
|-|-|
| main | The command line, the terminal and the printed path |
| keys, commands | Which input each key gives, and what that means in the columns and the reader |
| view, display, slide | What's drawn, and what's kept between frames |
| desk, key_queue, worker | Running commands beside the screen: keys typed ahead, waits and cancels |
| app | Carrying out the columns' commands, and the bookmarks |
| app_reading, reader | The reader's commands, and the place and search in a file |
| app_rules | The terms that app's claims use |
| browser, column, history | Where the user is, and what's remembered |
| location, entry, order | Paths, entries, filters, dot files and sorting |
| page, block, search | Reading a screenful from anywhere in a file, and finding matches |
| preview, printable | Text or hex, and stand-ins for control characters |
| layout, characters | Wrapped rows and hex rows, and the bytes that they stand for |
| disk and its disk_ parts | Listing folders, looking up names and reading files |

Most tests are named for the module that they test. model.tests compares the screen with a plain model after random keys. disk.tests, waits.tests, typed_ahead.tests and never_trapped.tests run the whole program on a simulated disk that stops answering. The helpers are in helpers.tests and machine.tests. The scripts in test/ run the built program on hostile names, pipes, files of 10 GiB, a flood of keys and a folder of 1,000,000 files.
