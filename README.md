# Solar Roof Fitter

Paint a roof with its vents, chimneys, skylights, shade and walkways, and type the clearances that
the town requires. The page fits whole panels into tidy rows as you work, keeps a walkway open from
eave to ridge, shows what each obstruction costs, and prints a dimensioned sheet for each face.

It runs in the browser, with no server. It's written in Stet, whose pages are experimental, and has
been tried only in Chromium.

    stet run --watch                   # serves the page
    stet prove --thorough              # proves the claims
    stet test --thorough --scripts     # runs the tests, some of them in Chromium
    stet release                       # writes the site to site/dist

## Using it

1. **Shape each face.** Add one from the menu, and drag its edges and corners or type its size.
   Click an edge to say what kind it is, or to add a corner.
2. **Paint what's in the way.** Click to add the usual size, or drag. Shade is brushed on. Select
   a mark to type where it is, as in `12' 6"`. A bare position is in feet.
3. **Type the town's clearances,** the panel's size and the rail overhang that the end clamps need.
   Any of them can be in feet, as in `3'` or `1' 6"`. The starting numbers are only examples.
4. **Pick a layout:** upright, sideways or the best mix. Pin a panel or drag it somewhere, and the
   others are fitted round it.
5. **Type the panels sold,** and the most that any face may have. Move the best face first. The
   places that are left over show as faint outlines, and the pin tool puts a panel in one.
6. **Print the permit sheets,** which have dimensions, runs, and panel and rail counts.

The job is kept in the browser, and can be saved to a file. Undo goes back 200 steps, until the page
is reloaded or another tab changes the job. An entry is kept once you press Enter or leave its
field. Help lists the keys, with which every tool can be aimed and used.

## The rules

1. No panel overlaps another panel, the roof's edge or a clearance.
2. A layout is offered only if its walkway keeps the full width from the face's lowest level eave to
   its highest level ridge.
3. Every count, on the page and the sheets, equals the panels drawn.
4. Pinned panels stay put, and every one is placed on a face that has a layout. If one comes to
   break a rule, or they pass a limit, no layout is offered until that's mended.
5. Pinning a panel where it stands never lowers the whole roof's count, then or after a reload.
6. New and Open never replace unsaved work without asking.
7. The roof never gets more panels than were sold, nor a face more than its own limit.
8. A setting becomes just what was typed, or stays as it was.
9. Moving or resizing a mark never takes it off the roof.

### What's proved

**Panels and the walkway.** These hold for every layout:

- No two panels overlap, or are nearer than the typed gap, even if they're pinned.
- No panel is on a mark, or inside the margin that was typed for that kind of mark. Nor is any
  rail, overhang included, unless the mark is shade.
- No edge crosses a panel, and every point of a panel is at least the typed setback from every point
  of every edge, slanted ones included. So are its rails, for the panel's width and the overhang on
  each side.
- A square as wide as the required walkway can slide from an eave to a ridge, meeting both across
  its whole width, without crossing an edge or overlapping a panel, rail, vent, chimney or skylight.
  No level eave is lower than where it starts, and no level ridge is higher than where it ends.
- Every pinned panel is in the layout, just where it was pinned.

**The face.** A face is fitted to the edges that join its corners, each of the kind that was chosen
for it, or else the kind that its slope gives. Every point inside a panel, between a panel's rails
as far as their overhang, or inside the walkway is on that face, and not outside it or in a notch.

**Counts and rails.**

- The runs list just the layout's panels, and panels that follow each other are in one run.
- Each panel has two rails along its whole width and past each side by the overhang, and shares them
  with its neighbors in the run. That includes a run that a limit has cut short.
- Every inch of rail carries a panel, is within the overhang of one that it carries, or bridges the
  gap between two of a run. No two rails overlap, so each inch is counted once.
- The totals of panels, watts, rails and inches of rail are those of the layouts.
- The cut list has the right number of each length, so it adds up to the rails and their inches.
- The sheet's tables have a row for each run, walkway leg and mark. A mark's row gives its position
  and size, or for shade those of the box round it. The measurements of runs and legs are only
  tested.

**Pins.**

- Painting, erasing, reshaping, a setting or a change of layout leaves every pin as it was.
- A drag, or the pin tool, moves or removes no pin but the one that was pressed on. A key, a field
  or a button that edits the selection moves or removes no pin but the selected one.
- Moving a face earlier or later leaves every face just as it was, pins and all.
- Those three leave out the ways to let pins go: "Unpin all", unpinning those in red, removing a
  face, replacing the job, Undo and Redo. That these happen only when you ask isn't proved.
- Pinning a placed panel where it stands never lowers the whole roof's count, whatever the limits
  and the other pins are. **Pinning a spare place can lower it.**
- Pinning either one never shrinks the face's *full layout*, which is what it gets with no limits.

**Marks.** No drag, key, field or button moves or resizes a mark that's on the roof so that it's off.
That the other moves are allowed, and what's said of a refused one, is only tested.

**Limits.**

- The roof never gets more panels than were sold, nor a face more than its own limit.
- What's placed is part of the face's full layout, with the same walkway and every pin. With no
  limits, it's the whole full layout.
- The limits take away a face's layout just when it has more pins than its own limit, or the faces
  that have a layout have more pins than panels were sold.
- The roof gets as many panels from the full layouts as the limits allow, given the numbers that
  each run may have. Working those out, from its pins and "Fewest on a rail", is only tested.
- A new pin is refused if the pins would then pass a limit. That the page checks it against the
  right limits is only tested.

**New and Open.** These replace the job only after finding no unsaved work, or after asking whether
to save it. What counts as unsaved, and what each answer does, is only tested.

### Where the proofs stop

- The fitter's search isn't proved. Its answer is checked on every call, and that check is proved to
  accept only layouts that keep the rules. A bad answer would be a panic, and not a drawing. That it
  accepts the good ones is only tested.
- Nor is the choice of which panels to place. It's checked on every call to be the right number of
  the full layout's panels, and to keep the rules.
- The few inches of rail between two panels of a run are held to the setbacks only as far as the
  overhang reaches, so the tip of a notch, or of its setback, may reach the rest.
- No proof says what a view draws, or that it's given the right face's layout.
- The proofs are about calls that return, so they don't rule out a panic. Those about keys, fields
  and buttons rest on Stet's model of a page, which is experimental. They cover the edit that's
  made, and storing it is only tested.
- That an outline doesn't cross itself, and that settings are in range, is checked whenever one is
  made or read from a file.

### What's only tested

- That the sheet prints what was worked out. Sheets are read back in Chromium, and their tables,
  cut list, rulers, labels and drawing are compared with each other, with the job and with answers
  worked out by hand. Printing is tested by print styles, and not on paper.
- That the plan draws the panels that it counts, and all else that the page does. For pins, that
  includes Undo, saving, other tabs, and that an edit is made to the face that's shown.
- That any placed panel can be pinned, that each way of pinning is given the layout that's shown,
  and that the count outlasts a reload.
- That under a limit no run is left too short, earlier faces get the most, each uses the fewest runs
  and the earliest panels win. These are compared with a slow model that tries every choice, on up
  to three small faces.
- That an overhang of 0 fits and prints a job as before, that an overhang takes no more room than
  its rules ask for, and that rails which only meet end to end stay two.
- That a setting becomes just what was typed, or stays as it was.
- Spare places, how the roof is said to stand, and which faces get a sheet.
- That the check of a layout's tidiness is right: its style, its level rows and its shortest run.
- That the fitter's answers pass the check, on random roofs.
- That the check of an outline is right, and that no part of a face is taken to be off it. Both are
  compared with slow models.
- That no other level rows hold more panels beside the walkway that's drawn, and that on a face with
  square corners a walkway is found whenever there is one. Both are compared with slow models, on
  small roofs with no pins.
- That the best mix is never worse than one way alone, and that on 150 ordinary roofs no mark is
  charged for panels that fit beside the walkway that's found without it.
- Costs, the reason that's given for a refusal, and rounding to kilowatts and feet of rail.

The best layout of all isn't promised. Every straight walkway is tried, and those that climb with
sidesteps along a row or between two rows, but only a few others. So a face may get fewer panels
than would fit, even none, and a cost may be too high or too low. The worst shortfalls seen, against
slower searches and the layouts found with a mark removed or a panel pinned, were:

- **2 panels** with the starting settings. Of about 8,900 layouts on 3,000 random faces, 26 were one
  short and 7 were two short.
- **6 panels** with random panels, gaps, walkways and shortest runs, on as many faces. That face got
  4 where 10 fit, with a 6 in gap, a 46 in walkway and at least 4 on a rail.

A winding way beside a slanted edge may be missed even with 10 inches to spare, and the face then
gets no layout. REVIEWS.md has an example.

## The rules in detail

- **An edge's slope gives its kind, until you choose one.** It's a rake if it goes at most 1 in
  across for each 12 in up, and an eave or a ridge if it goes at most 1 in up for each 12 in across.
  Any other is a hip or a valley. Old jobs follow this too, and their pins stay where they were.
- **A walkway joins the lowest level eave to the highest level ridge,** and those have to be exactly
  level. If several are at that height, any will do. To rule one out, give it another kind. The
  others keep their kinds and setbacks.
- **Every face needs its own walkway,** and a neighbor's doesn't count. Its eave and ridge have to
  be at least that wide, so a triangular hip end gets no layout. Nor does a face that's shorter up
  the slope than the walkway is wide.
- **A walkway may cross shade, setbacks and margins,** and may run right along an edge. It runs
  square to the eave and turns at right angles. A painted walkway is kept bare, and is followed
  where that's easy, but doesn't stand in for the walkway that's required.
- **Clearances are for rails too.** A shared rail lies half a gap outside its row, so the row stands
  up to 3 inches further in. Panels never stand one gap apart on either side of a thin mark, unless
  it's shade.
- A pin is a panel's bottom left corner and the way it faces, so a new panel size grows from there.
  If a bigger panel or a wider gap crowds two pins, the later one is shown in red.
- When a panel is pinned where it stands, the face remembers the layout that was shown, which is
  saved with the job. It's offered if it has more panels than a fresh search finds, for as long as
  it keeps every rule and suits the style and the settings. It's forgotten with the last pin.
  Under a limit it may be kept in one more case, which is given below.
- The browser keeps one job, which every tab shares. Before New or Open replaces it, the page offers
  to save it to a file, to go on without saving, or to cancel. It doesn't ask about the untouched
  sample, or a job that's just as New or Open left it or as it was last saved. A tab knows only of
  what it has opened and saved itself since it was loaded, and otherwise asks. The page can't tell
  if the browser's download is canceled, but Undo brings the old job back.
- A setting in inches takes feet and inches, spelled as in the measurements beside the plan, and
  then shows inches. A bare number is inches. Unlike a measurement, it's never rounded, so `1.5'` is
  18 and `1.4'` is refused. Watts and counts are plain whole numbers. A refused entry changes
  nothing, and a notice says what's allowed. The up and down keys step from what's in the field.
  "Panels sold" and "Most on this face" aren't stepped, and may only say that an entry isn't valid.
- Lengths are whole inches, along the slope. A face can be up to 100 by 50 feet, with 24 corners.
- A mark is *off the roof* if no part of it is inside the box round the face. A drag, a key, or a
  typed position or size that would take it there changes nothing, and says so. Reshaping a face may
  still leave a mark off it. That mark can be edited and removed, but a drag has to bring it back.
- A mark's margin has square corners.
- A mark's cost is the panels gained by refitting without that one mark, so costs don't add up. Two
  marks in one place, as a double click paints, each cost nothing.
- Shade moves in steps of 6 inches, even if its position is typed. Positions are measured from the
  face's leftmost and lowest points, so a corner that's one of those may not read as it was typed.
- "Remove face" doesn't ask first. Undo brings the face back.
- A row runs level across the whole face, and its panels face one way. Panels side by side are a
  run, which shares two rails. With "Rows share a rail", rows that meet use one rail between them.
  A rail is counted as one however long it is. Rows are at least the gap apart.
- On a face with no pins, no other such rows of the chosen style hold more panels beside the walkway
  that's drawn. So where it gains a panel, a run may pass a sliver of shade, or the tip of a notch,
  that fits in the gap between two of its panels.
- Runs shorter than "Fewest on a rail" are left out, unless they include a pinned panel.

### Rail overhang

- "Rail overhang" is whole inches, from 0 to 6, and a bad entry changes nothing. The sample and old
  jobs have 0, with which a job is fitted and printed just as it was before there was an overhang.
  "Blank roof, same settings" keeps it, like the other settings.
- Each rail goes that far past the first and the last of the panels that it carries. So does a
  shared rail, and one whose run a limit has cut short.
- Rails that then overlap along one line are one rail, though their runs are still listed apart.
  Rails that only meet end to end are two.
- The drawings, the cut list and the totals use a rail's whole length. A run's position and size,
  and the dimensions, are those of its panels. A sheet gives the overhang, unless it's 0.
- **A rail's end keeps every clearance that the rest of it does.** It stays on the roof, and out of
  the setbacks, the margins and the walkway, painted or required. It may lie in shade, or pass under
  another panel. So an overhang can cost panels, and a pin whose rail would break a rule turns red.
- A panel stands further from a margin only where a rail's end would be in it, and from a setback
  only where an end, or the strip between the two ends, would be. The required walkway stays the
  overhang away from a panel's whole side, even where it turns.

### Limits

- "Panels sold" is 1 to 999, and "Most on this face" is 0 to 999. An empty one is no limit, and a
  bad entry changes nothing. A blank roof, the sample and old jobs have neither.
- A face's *full layout* is what it gets with no limits. Panels are chosen from it, so no limit
  moves a panel or the walkway. Every pin is placed, and no run is left shorter than "Fewest on a
  rail" unless it has a pin. Within that, in this order:
  1. The roof gets as many panels as the limits allow.
  2. The first face gets as many of those as it can, then the second, and so on.
  3. Each face uses the fewest runs that it can.
  4. Going from the lowest row up, and left to right, the choice with the earlier panel wins.
- A face with no layout holds none, and its pins don't count toward the panels sold.
- The rest of a full layout is drawn on the plan as spare places, which aren't counted or printed.
  Only the pin tool acts on one.
- A new pin is refused if the pins alone would then pass a limit. Moving or turning a pin doesn't
  make a new one. If the pins pass a limit some other way, none goes, and that face gets no layout,
  or for "Panels sold" no face does. A face that had no layout anyway keeps its own reason.
- With a new pin, a fresh search may find another full layout, which the face usually takes. If a
  placed panel was pinned where it stood, and the whole roof would then get fewer, the face keeps
  the layout that was shown, whatever the limits later become. That ends when a search finds more
  panels than the one that was passed over, when the layout breaks a rule, or with the last pin.
  Each later pin in the full layout decides it again.
- The style cards and the costs describe the full layout, and say so on a face with fewer placed.
- With "Panels sold", the page and every sheet say how the roof stands, and warn if it's short.
- A face that the limits leave empty gets no sheet. One with no layout, or with no room for a panel
  in the first place, keeps its sheet.

## The code

It's all in site/src. The first six folders have no vars or views.

| Folder | What's in it |
|-|-|
| rules | Geometry, the rules and their proofs. Start with layout.stet |
| fitter | The search for rows and walkways. Start with fit.stet |
| job | What's saved, the starting shapes, and the proof that a layout is on its face |
| limits | Which panels of the full layouts are placed. Start with placement.stet |
| editing | What each tool and gesture does to a face, and the proof that a pin loses no panel |
| words | Lengths and sentences |
| drawing | The picture that the plan and the sheets share |
| ui | The state, and the views for painting and fitting |
| sheet | The printed sheets |

The claims about every handler are at the top of app.stet.

It uses Stet's look, icons, tabs, menus, dialog, toasts, tooltips, shortcuts, uploads, undo,
data_table and zoomable. These were left out:

- extra/zoomable on the plan, since it takes drags and the arrow keys, which paint and nudge there.
  The sheets use it.
- extra/data_table for the costs, which are a ranked list of buttons with bars.
- extra/sortable for the order of faces. They're tabs, and it draws a list of its own, so two
  buttons beside the tabs move the face that's shown.
- extra/panes, since the side columns have a natural width, and have to stack on a phone.
