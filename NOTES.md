# Notes

## Open questions
- **Should bookmarks outlast a run?** The spec doesn't say, and doesn't ask for anything to be saved. They last until he quits, as the cursors, filters and history do, so the program writes no file.
- **Is "going back" leaving a folder, or a step back in the history?** It's taken to mean both.

## Rules that must always hold
1. Going back puts my cursor on the entry that I came through, however the folder has been sorted or filtered since.
2. Every place that I've visited keeps its own cursor and filter.
3. A file's contents decide its preview, whatever its name says.
4. No control character in a name or a file reaches my screen raw.
5. The history takes me through the folders that I visited, in order, and a bookmark takes me to the folder that I marked.
6. Quitting prints the folder where I ended up, so that my shell can go there.
7. Looking around changes none of my files.
