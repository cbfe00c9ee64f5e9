# Notes

## Open questions about the spec
None.

## What must always hold
1. Editing one tag never changes another, even one that shared its bytes.
2. Tags from tools that this one doesn't know are kept exactly.
3. A curve that runs backward, or a matrix that can't be inverted, blocks linking.
4. Every table entry that was clipped to the screen's range is counted in the report.
5. A sampled color that the report doesn't list looks the same on both screens: by their profiles,
   each of X, Y and Z on the second is within 0.1% of the first's, or within 0.01 cd/m². For `align`,
   the first is the shared screen, and this rule and the one before hold for each real one.
6. A command that's refused or interrupted never costs me a profile, and a build never turns one that
   can be linked into one that can't.
7. Apart from the last moment of its save, a table never replaces a file that isn't empty or one of
   monlink's own tables.
8. A measured white that's more than 5% off is never saved without a warning.
9. `build` never silently loses a row of readings inside another row's cell.
10. `align` without `--vivid` clips nothing on a screen whose own curves start at 0.
11. The "White added" line always gives the shares that the tables were made with. Running `align`
    again with `--pale` set to those saves the same tables and prints the same report.
12. An `align` that's refused for what it was given changes no file. Any other that exits with 1 or 2
    has changed no file, or names every table that it saved.
13. After an `align` succeeds, each table opens by the name that the report gives.

## Other rules

### Measurements
- A reading is taken to twelve decimal places, and refused if it's beyond ±1,000,000 cd/m². Repeated
  readings act exactly as one reading of their mean.
- A lone CR in a cell is a line break too, though lines are counted by their LFs. A quote that's
  left open on its line is reported before any other fault in the rows.
- Patches that light several channels, even white, don't change the profile, and a note counts them
  as ignored.
- White is checked on the means, and not on the profile's rounded matrix. The warning rounds a half
  away from 0.
- A built curve follows luminance (Y), and sample 1 is level 0. Between readings it follows a gamma
  of 2.2. Readings are never smoothed, but they're rounded to a sample's eight decimal places, so a
  dip that's finer than that is flat. Any other dip in Y is backward, even within a meter's noise,
  and one in X or Z alone isn't.

### Profiles
- A file that lists a tag twice, is cut short, has extra bytes or has another version is refused.
- `set` refuses a number that doesn't fit exactly, and bytes of the wrong form for a known tag. Both
  `set` and `build` refuse a name that isn't UTF-8.
- `set` and `remove` save a profile that can't be linked, with a warning, so that it can be mended.
- A tag that's set to the same bytes as another shares its block. Any edit may move offsets.
- Only a determinant of exactly 0 blocks linking, after the matrix is rounded to five decimal places.
  A nearly singular screen links, and the report lists all that it can't show, but its table may send
  red as blue.

### Tables and reports
- A flat stretch in a curve isn't backward. There a table changes the signal as little as it can.
- Each channel is clipped by itself. Any clipping counts, however slight, and an entry counts once.
- The report rounds colors to 8 bits, though the table has 16.
- A file that takes a table's place while `link` or `align` runs is judged as if it had been there
  from the start. If a build and a table are saved at the same moment, `link` stops with "it's busy".
- `link` knows standard output and error by their names in /dev, /dev/fd and /proc/self/fd, or a
  symbolic link straight to one. By any other name, as in `-o log >> log`, it's an ordinary file.

### Aligning
- `align` looks for what exits with 2 first. Then it refuses, in turn, profiles that are damaged or
  can't be linked, colors that can't be shared, a white that can't be, and places that are taken.
  It names every profile or table that has the first of those problems.
- Too little white in `--pale` counts as colors that can't be shared. The refusal names each screen
  that needs more, or, if even 100% isn't enough for some, those. A share may have leading zeros.
- A reach, and the shared white, are printed without commas, as `--white` takes them. A screen that
  needs none of any channel for that white, or less than none, has no reach, and its line says "this
  screen sets no limit on white".
- Two tables are one file if they have the same name, or if symbolic or hard links join them.
- A table's place is also taken by a folder, a pipe, a device, a file that I may not read, write or
  replace, or a symbolic link that can't be followed inside the folder. The `-o` folder needn't be
  writable if every table is linked to a subfolder that is.
- To find out whether it may save a table, `align` begins a save and gives it up, so even a refused
  run can move a folder's time. For another user's table in another user's sticky folder, it also
  sets the mode that the table already has.
- `align` prints its report once every table is saved, so a run that fails while saving prints none.
  If standard output is redirected to one of the tables, the report goes to standard error. A closed
  pipe, as after `| head`, isn't an error, and ends `align` quietly.
- The "already saved" line names the tables without their folder, and names them all if the report
  is lost. It includes one whose save failed after it had taken its place. If a failing disk won't
  say whether it had, rule 12 wins: the table is named, after a line which says that there's no
  telling.
