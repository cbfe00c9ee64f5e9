# Reviews

## 2027-01-08, at d2f2516: no bug found

### What I tried
- 2,100 random `align` runs against my own model in exact fractions, with and without `--pale`,
  `--vivid` and `--white`, on flat, dead, stepped and lifted curves, and extreme matrices. Every
  refusal, share, reach, entry and count agreed. Each of the 839 that succeeded gave the same bytes
  and report again with its printed shares. No least share that a refusal gave was then too little.
- The edges of `--pale` and `--white`; long, hidden and non-ASCII names; folders and tables behind
  links; pipes and redirected streams; odd `set` values; and 40 edits of one profile at once.
- CSV files with a BOM, CR LF, blank rows, extra or repeated columns, repeated rows, and a cut end.
- `align` killed while it works and while it saves, two at once, a file size limit, and a profile or
  a link that arrives at a table's place. Every table was whole, and no profile was lost.
- A million patches (4 s), a million tags (under 1 s), and `--grid 256`: 15 s for `link`, and 95 to
  110 s to align three screens. I didn't try eight at that grid, or a folder that I can't write.

### For the owner to decide
Each of these is a gap that README.md or NOTES.md names. The profiles are built from examples/.

1. **Colors between the samples can be much further off than README.md said,** which was "about 6 of
   255 levels". After `link studio.mprf laptop.mprf`, a loader that interpolates tetrahedrally sends
   153,255,198 as 38,255,201, where 0,255,201 is right. 123,207,183, which the laptop can show, is
   sent as 34,233,189, and not 5,233,189. `--grid 65` only halves the worst, and `align --vivid` is
   up to 35 levels off. Plain `align` stayed under 3. I've corrected README.md. Should a table that
   clips have a finer grid by default, or a warning?
2. **One lifted curve turns off `--pale`'s refusal for every screen.** `align laptop.mprf office.mprf
   studio.mprf -o . --pale 0,0,0` is too little white. Raise the first sample of the studio's `rcrv`
   to 0.00000001, and it exits with 0 and clips 166 colors on the unchanged office screen. They are
   reported. This belongs with the open question in NOTES.md.
3. **A late refusal leaves mixed tables.** Copy a profile to `office.cube` a second into an `align`
   of the three screens at `--grid 100`, before anything is saved. It replaces `laptop.cube`, then
   refuses with 1, and leaves `studio.cube` old. The message names only `office.cube`, so it reads
   like a refusal that changed nothing. Should it say which tables were replaced?
4. **A CSV file that's cut in its last number builds a wrong profile silently.** Without its last
   seven bytes, laptop.csv gives blue a Z of 1 and not 117.023. You've accepted this.
5. **Black's glow is never reported.** With 5 added to every X, Y and Z of laptop.csv, the two
   screens align with nothing listed. You've accepted this.
6. **`link … -o /dev/stdout 1<> laptop.csv` writes over the measurements,** and exits with 0. NOTES.md
   says so, and it's unlikely to be typed by accident.
