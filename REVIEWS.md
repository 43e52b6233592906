# Reviews

## 2027-01-09, at 5b93bd7

Positions are bottom left corners, in inches. Settings are the starting ones unless given. Each case
below was seen on the released page, in Chromium.

### What was tried

- 775 random steps with the pointer, keys and fields, with Undo, Redo and reloads. The counts,
  rails, cut lists and feet always agreed with the drawing, and the rails with a separate model.
- 3,000 random jobs with odd outlines, hardware, overhangs, pins and limits. Nothing panicked, and
  pinning a placed panel was never refused and never lowered the count.
- About 20,000 roofs for wrong costs, and as many for missed walkways. Refusals were checked against
  a search of every inch.
- Bad entries, an entry left pending, keys behind dialogs, two tabs and full storage. A file opened
  twice, one cut short, and one that isn't a job. No work was lost without a warning.
- A 100 by 50 ft face with 60 vents, printed to PDF with every row. An edit takes 1 s and the costs
  20 s, or 3 s and a minute with 20" panels.

### Bugs

**1. A mark is said to cost 3 panels, though those 3 fit with the mark still there.**

- Input: add an L-shaped face, make it 52' by 33', and choose Sideways. Add marks of the usual size,
  in this order: vents at (273, 99), (246, 6) and (300, 69), skylights at (318, 210) and (84, 123),
  and a chimney at (144, 135).
- The page offers 33 panels, and says that Vent 1 costs 3, Vent 2 costs 2 and Chimney 1 costs 2.
- The face holds 36 with every mark in place, which is all that removing Vent 1 gets. To see it,
  move the bottom left panel to (16, 12). The page then offers 36, and all three "cost nothing".
- SPEC.md has the page show what obstructions cost, and README.md allowed a cost to be "a panel or
  so out". A clerk would pay to move a vent for nothing, or sell 3 panels too few.
- It's rare. Among 9,000 roofs of ordinary sizes, 16 such costs were 2 out and 3 were 3 out,
  counting only marks that are in no panel's way. README.md now says how far out a cost can be.

### For the owner to decide

1. **Pinning a spare place can lose most of the sale.** On the sample, set "Fewest on a rail" and
   "Panels sold" to 5. The roof has 5 of 5. Pin the spare place at (78, 147), and it has "1 of 5
   sold, 4 short", though that place was in a spare run of at least 5. Rule 5 covers only placed
   panels, but Help says of spare places "Pin one to use it".
2. **A face is refused though a walkway fits with 10" to spare.** Give it the corners (0, 0),
   (84, 0), (216, 168), (480, 168), (480, 336), (132, 336) and (132, 168). It gets no layout, as
   "the widest way found" is 35 in, yet 46 in would get up the slanted part. Paint 36" walkway
   squares at (6, 6), (18, 18) and so on up to (162, 162), and it gets a 36 in walkway and 11
   panels. README.md said that this happens to a way that "only just fits".
3. **A typed position can put a mark off the roof, with no warning.** On the sample, type 150 in
   Skylight 1's "From the left", meaning inches. It goes to 150 ft, panels fill its place, and the
   sheet lists it at 150'-0". A drag off the roof is refused.
4. **The sheet lists an area as "Kept clear" that has a panel in it.** Shade's row is the box round
   the whole patch. On the sample, Shade 1's row starts at 33'-0" across and goes up to 8'-6", while
   R3 goes across to 35'-0" and starts at 6'-9". Only the drawing shows that they don't meet.
5. **An overhang can take away a face's layout.** On the sample, pin the panel at (237, 81) and set
   the overhang to 2. South has no layout until that pin is moved. README.md gives this rule, but
   the ticket doesn't ask for it.
6. **Shade can't be typed "exactly where it is",** as README.md says that anything can. On the
   sample, 30' 2" for Shade 1's "From the left" becomes 30'-0".
7. **A rail can cross the tip of a notch,** as README.md warns. On a face "Cut by a cross gable",
   set valleys to 0 and the gap to 6, share rails, and pin upright panels at (192, 108) and
   (243, 108). Their lower rail passes 3" below the tip, and is off the face for about 5".

## 2027-01-09, second review, at 6c78262

This one looked where the first didn't. Positions and settings are given as above, and each case was
seen on the released page, in Chromium.

### What was tried

- About 45,000 roofs in a scratch test, for room that's left beside the walkway that's drawn. They
  include stepped faces, whose lowest eave isn't below their highest ridge.
- 400 random jobs, some on tiny faces, whose sheets were read back and checked with separate
  geometry. In the 325 that had a layout, no gap, setback, margin, walkway or count was wrong.
- Feet, fractions and units in the settings, Ctrl+Z in a field, and corners typed one at a time.
- Double clicks, a drag let go outside the plan or with the other button down, and touch on a
  phone's screen with an entry pending.
- New and Undo while the sheets show, printing from a phone's screen, odd addresses as file names,
  and a file with a byte order mark. With 20 faces and 1,000 panels, a step takes about a second.

### Bugs

**1. A bare face is said to have "no room for a run of panels", though a run of 8 fits.**

- Input: give a face the corners (0, 0), (180, 0), (180, 72), (624, 72), (624, 204), (444, 204),
  (444, 168) and (0, 168), as by adding two to an L-shaped one. Paint nothing, and choose Sideways.
- The page says "0 panels" and "There's no room for a run of panels", and the sheet says "No panels
  fit". Yet the Best mix card on the same screen shows a run of 8 sideways panels.
- Sideways should get at least those 8, and it does once a panel is pinned at (266, 86). There's
  room for 6 even beside the walkway that's drawn.
- Best mix can fall short too. With the corners (0, 0), (144, 0), (144, 48), (660, 48), (660, 204),
  (516, 204), (516, 168) and (0, 168), Upright gets 4 and Best mix 10, though 12 upright panels fit.
  Pin an upright one at (278, 61), and Best mix gets 12.
- README.md doesn't promise the best layout, but "no room" is false, and README.md gives 3 as the
  worst shortfall seen. It also says that no other rows hold more beside a given walkway.
- It's rare. Of 8,406 bare stepped or leaning faces, 25 had more room beside their own walkway, and
  3 had room for 5 to 8 more. Of 29,865 faces of the menu's shapes with marks, 63 had room for 1 or
  2 more, and 2 of those were given no panels.

**2. A clearance that's typed in feet is taken as inches, with no warning.**

- Input: on a blank roof, type `3'` or `3 ft` in "From ridges", and press Enter.
- It should become 36 in, or be refused, as `1' 6"` is in the same field. The measurements beside
  the plan take feet, so a clerk may well type them here.
- It becomes 3 in. The page offers 15 panels with the top row 20" from the ridge, where 3 ft allows
  14. The only signs are the field, which reads "3 in", and `Ridge 3"` on the sheet.
- Likewise `2'` in "From chimneys" becomes 2 in, and `3' 6"` in "Walkway width" leaves it at 36 in
  with no notice. `5 cm` in "Rail overhang" becomes 5 in, though the ticket and README.md say that
  a bad entry there changes nothing.

### For the owner to decide

1. **A rake that's an inch out of square gets a hip's clearance.** On a blank roof, set "From rakes"
   to 36, and type 31' 11" for the top right corner's "From the left". That edge becomes a hip, and
   panels come to 23" from it. Only its label says so. Type 16' 1" for that corner's "From the
   bottom" instead, and the face has no level ridge and no layout. Measured roofs are seldom square.
2. **A double click paints two marks in one place, and hides what they cost.** On the sample, one
   click with the Chimney tool at (150, 60) adds the costliest mark, at 5 panels. A double click
   adds two that look like one, and each "costs nothing".
3. **"Remove face" appears just where "Remove" was, and doesn't ask.** On the sample, select
   Chimney 1, click "Remove", and click again 0.6 s later. South is gone, with no notice. Undo
   brings it back until a reload. A quick double click is safe.
4. **The leftmost corner doesn't go where it's typed.** On the sample, type 10' for the bottom left
   corner's "From the left". It then reads 4'-0", since another corner is now the leftmost and
   positions are measured from that. Typing 10' again moves it 6 ft more.
