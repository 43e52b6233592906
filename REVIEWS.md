# Reviews

## 2027-01-09, at 5b93bd7

Positions are bottom left corners, in inches. Settings are the starting ones unless given. Each case
below was seen on the released page, in Chromium.

### What was tried

- 775 random steps with the pointer, keys and fields, with Undo, Redo and reloads. The counts,
  rails, cut lists and feet always agreed with the drawing, and the rails with a separate model.
- 3,000 random jobs with odd outlines, hardware, overhangs, pins and limits. Nothing panicked, and
  pinning a placed panel was never refused and never lowered the count.
- About 20,000 roofs for wrong costs, and as many for missed walkways. Refusals were checked against
  a search of every inch.
- Bad entries, an entry left pending, keys behind dialogs, two tabs and full storage. A file opened
  twice, one cut short, and one that isn't a job. No work was lost without a warning.
- A 100 by 50 ft face with 60 vents, printed to PDF with every row. An edit takes 1 s and the costs
  20 s, or 3 s and a minute with 20" panels.

### Bugs

**1. A mark is said to cost 3 panels, though those 3 fit with the mark still there.**

- Input: add an L-shaped face, make it 52' by 33', and choose Sideways. Add marks of the usual size,
  in this order: vents at (273, 99), (246, 6) and (300, 69), skylights at (318, 210) and (84, 123),
  and a chimney at (144, 135).
- The page offers 33 panels, and says that Vent 1 costs 3, Vent 2 costs 2 and Chimney 1 costs 2.
- The face holds 36 with every mark in place, which is all that removing Vent 1 gets. To see it,
  move the bottom left panel to (16, 12). The page then offers 36, and all three "cost nothing".
- SPEC.md has the page show what obstructions cost, and README.md allowed a cost to be "a panel or
  so out". A clerk would pay to move a vent for nothing, or sell 3 panels too few.
- It's rare. Among 9,000 roofs of ordinary sizes, 16 such costs were 2 out and 3 were 3 out,
  counting only marks that are in no panel's way. README.md now says how far out a cost can be.

### For the owner to decide

1. **Pinning a spare place can lose most of the sale.** On the sample, set "Fewest on a rail" and
   "Panels sold" to 5. The roof has 5 of 5. Pin the spare place at (78, 147), and it has "1 of 5
   sold, 4 short", though that place was in a spare run of at least 5. Rule 5 covers only placed
   panels, but Help says of spare places "Pin one to use it".
2. **A face is refused though a walkway fits with 10" to spare.** Give it the corners (0, 0),
   (84, 0), (216, 168), (480, 168), (480, 336), (132, 336) and (132, 168). It gets no layout, as
   "the widest way found" is 35 in, yet 46 in would get up the slanted part. Paint 36" walkway
   squares at (6, 6), (18, 18) and so on up to (162, 162), and it gets a 36 in walkway and 11
   panels. README.md said that this happens to a way that "only just fits".
3. **A typed position can put a mark off the roof, with no warning.** On the sample, type 150 in
   Skylight 1's "From the left", meaning inches. It goes to 150 ft, panels fill its place, and the
   sheet lists it at 150'-0". A drag off the roof is refused.
4. **The sheet lists an area as "Kept clear" that has a panel in it.** Shade's row is the box round
   the whole patch. On the sample, Shade 1's row starts at 33'-0" across and goes up to 8'-6", while
   R3 goes across to 35'-0" and starts at 6'-9". Only the drawing shows that they don't meet.
5. **An overhang can take away a face's layout.** On the sample, pin the panel at (237, 81) and set
   the overhang to 2. South has no layout until that pin is moved. README.md gives this rule, but
   the ticket doesn't ask for it.
6. **Shade can't be typed "exactly where it is",** as README.md says that anything can. On the
   sample, 30' 2" for Shade 1's "From the left" becomes 30'-0".
7. **A rail can cross the tip of a notch,** as README.md warns. On a face "Cut by a cross gable",
   set valleys to 0 and the gap to 6, share rails, and pin upright panels at (192, 108) and
   (243, 108). Their lower rail passes 3" below the tip, and is off the face for about 5".
