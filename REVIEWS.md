# Reviews

## 2027-01-08, at d2f2516: no bug found

### What I tried
- 2,100 random `align` runs against my own model in exact fractions, with and without `--pale`,
  `--vivid` and `--white`, on flat, dead, stepped and lifted curves, and extreme matrices. Every
  refusal, share, reach, entry and count agreed. Each of the 839 that succeeded gave the same bytes
  and report again with its printed shares. No least share that a refusal gave was then too little.
- The edges of `--pale` and `--white`; long, hidden and non-ASCII names; folders and tables behind
  links; pipes and redirected streams; odd `set` values; and 40 edits of one profile at once.
- CSV files with a BOM, CR LF, blank rows, extra or repeated columns, repeated rows, and a cut end.
- `align` killed while it works and while it saves, two at once, a file size limit, and a profile or
  a link that arrives at a table's place. Every table was whole, and no profile was lost.
- A million patches (4 s), a million tags (under 1 s), and `--grid 256`: 15 s for `link`, and 95 to
  110 s to align three screens. I didn't try eight at that grid, or a folder that I can't write.

### For the owner to decide
Each of these is a gap that README.md or NOTES.md names. The profiles are built from examples/.

1. **Colors between the samples can be much further off than README.md said,** which was "about 6 of
   255 levels". After `link studio.mprf laptop.mprf`, a loader that interpolates tetrahedrally sends
   153,255,198 as 38,255,201, where 0,255,201 is right. 123,207,183, which the laptop can show, is
   sent as 34,233,189, and not 5,233,189. `--grid 65` only halves the worst, and `align --vivid` is
   up to 35 levels off. Plain `align` stayed under 3. I've corrected README.md. Should a table that
   clips have a finer grid by default, or a warning?
2. **One lifted curve turns off `--pale`'s refusal for every screen.** `align laptop.mprf office.mprf
   studio.mprf -o . --pale 0,0,0` is too little white. Raise the first sample of the studio's `rcrv`
   to 0.00000001, and it exits with 0 and clips 166 colors on the unchanged office screen. They are
   reported. This belongs with the open question in NOTES.md.
3. **A late refusal leaves mixed tables.** Copy a profile to `office.cube` a second into an `align`
   of the three screens at `--grid 100`, before anything is saved. It replaces `laptop.cube`, then
   refuses with 1, and leaves `studio.cube` old. The message names only `office.cube`, so it reads
   like a refusal that changed nothing. Should it say which tables were replaced?
4. **A CSV file that's cut in its last number builds a wrong profile silently.** Without its last
   seven bytes, laptop.csv gives blue a Z of 1 and not 117.023. You've accepted this.
5. **Black's glow is never reported.** With 5 added to every X, Y and Z of laptop.csv, the two
   screens align with nothing listed. You've accepted this.
6. **`link … -o /dev/stdout 1<> laptop.csv` writes over the measurements,** and exits with 0. NOTES.md
   says so, and it's unlikely to be typed by accident.

## 2027-01-08, at a52061e: one small bug

### The bug
**`align` succeeds through a broken symbolic link, and leaves a table that can't be opened.** It
takes an absolute link that ends in `/` or `/.`, such as one to a subfolder that's since been
removed. No data was lost.

    mkdir t
    ln -s "$PWD/t/old/" t/office.cube
    monlink align laptop.mprf office.mprf -o t

- **The right answer** is to refuse, with 1, and change no file. By NOTES.md, a table's place is
  taken by "a symbolic link that can't be followed inside the folder". The same link written as
  `old/` is refused in that way, and `link … -o t/office.cube` exits with 2.
- **What it did:** it exited with 0, reported on `office.cube`, and saved that table as a new file,
  `t/old`. `cat t/office.cube` then fails with "Not a directory".

### What I tried
I kept to what the last review didn't try, or tried only lightly. Nothing else was wrong.

- 4,000 random layouts of symbolic links in `align`'s folder, against where the system says that
  they lead. None wrote outside the folder, or changed a file when it was refused.
- 2,500 edits and builds over profiles with overlapping, empty and unknown tags, checking every
  tag's bytes, their order, `get` fed back to `set`, and what `inspect` says is shared.
- 400 builds from known screens, checking the matrix and the curves between readings. 500 links of
  odd screens, checking all 25,000 lines of their reports against exact fractions.
- About 60 odd CSV files: xyY columns, decimal commas, stray quotes, other encodings and line ends,
  and odd numbers. Also a profile cut at every byte, and 60 runs of `set` and `build` that were sent
  a signal at a random moment. Each of those left the old profile or the new one.
- Folders and files that can't be written or read, profiles behind links and in pipes, and closed
  standard streams.
- Curves of five million samples (under 2 s), and eight screens at `--grid 256`. That took 790 MB
  and four minutes on a busy machine, where README.md says three.

### For the owner to decide
The last review's six gaps are still open, since the code hasn't changed. These are new.

1. **A table that can be written, but not replaced, leaves mixed tables every time.** Make
   `office.cube` a link to a table in a read-only subfolder, or another user's writable table in a
   sticky folder. Aligning the three screens replaces `laptop.cube`, exits with 2, and leaves the
   other two old. README.md allows that for a save that fails, but its cure, "run it again", can't
   work here, and the message doesn't say that a table changed. Should it be refused before any save?
2. **A link that ends inside the folder is refused if its path goes outside on the way.** In a folder
   that you reached through a symbolic link, run `ln -s "$PWD/real.cube" office.cube`. Then `-o .`
   is refused, though `-o "$PWD"` works. A link to `../t/real.cube` in the folder `t` is refused
   too. No file changes. Should these be followed?
3. **Ditto marks in a column of notes drop readings silently.** Add a column to laptop.csv, with a
   lone `"` on red's rows for 32 and 224. That's valid CSV for one long cell, so six readings are
   lost without a warning, and red at 128 is 0.226 and not 0.235. A spreadsheet would quote the marks,
   so it takes a file that's typed by hand. Should a cell of several lines get a warning?
