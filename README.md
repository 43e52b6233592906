# Solar Roof Fitter

This page is for the clerk who prepares a solar installer's permits. You paint each face of a roof
with its vents, chimneys, skylights and shade, and type the clearances that the town requires. The
page fits whole panels into tidy rows, keeps a walkway open from eave to ridge, shows what each
obstruction costs, and prints a dimensioned sheet for each face.

It runs in the browser, with no server. It's written in Stet, whose pages are experimental, and has
been tried only in Chromium.

## Getting a permit sheet

Run this from the project's top, and open the address that it prints.

    stet run --watch

The first visit shows a sample house, which "New" can bring back later. Try this on it:

1. Enter `3'` in "From ridges", `2` in "Rail overhang" and `24` in "Panels sold". The page says
   "24 of 24 sold" and "Whole roof: 24 panels, 10.08 kW".
2. Click "Permit sheets". South's sheet has 20 panels and "12 rails, 191 ft". Garage's has one run
   of 4 upright panels, and its cut list is `2 at 15'-7"`. Both give "14 rails, 222 ft" for the
   whole roof.
3. Click "Print".

For a real job, choose "New" and then "Blank roof, same settings", and go through these steps before
you print. Help lists the keys, with which every tool can be aimed and used.

1. **Shape each face.** Add one from the menu, and drag its edges and corners or type its size.
   Click an edge to say what kind it is, or to add a corner.
2. **Paint what's in the way.** Click to add a *mark* of the usual size, or drag. Shade is brushed
   on. Select a mark to type where it is, as in `12' 6"`.
3. **Type the town's clearances,** the panel's size, and the rail overhang that the end clamps need.
   The starting numbers are only examples.
4. **Pick a layout,** which is upright, sideways or the best mix. *Pin* a panel or drag it
   somewhere, and the others are fitted round it.
5. **Type the limits,** which are the panels sold and the most that any face may have. Move the best
   face first.

## What's proved

A *run* is a line of panels side by side, which share two rails. A face's *full layout* is what it
gets with no limits, and a *spare place* is a panel of that layout that a limit leaves out.

**Every layout keeps these rules.**

- No two panels overlap, or are nearer than the typed gap, even if they're pinned.
- No panel is on a mark, or inside the margin that was typed for that kind of mark. Nor is any rail,
  overhang included, unless the mark is shade.
- No edge crosses a panel, and every point of a panel is at least the typed setback from every edge,
  slanted ones included. So are its rails, for the panel's width and the overhang on each side.
- A square as wide as the required walkway can slide from the lowest level eave to the highest level
  ridge, meeting both across its whole width. It never crosses an edge, or overlaps a panel, rail,
  vent, chimney or skylight.
- Every pinned panel is in the layout, just where it was pinned.
- The panels, the roof between each one's rails as far as their overhang, and the walkway are all on
  the face, and not outside it or in a notch.
- The edges are those that join the face's corners, and an edge's slope gives its kind until you
  choose one. It's a rake if it goes at most 1 in across for each 12 in up, and an eave or a ridge
  if it goes at most 1 in up for each 12 in across. Any other is a hip or a valley.

**The counts and the rails are those of the layouts.**

- The runs list just the layout's panels, and panels that follow each other are in one run.
- Each panel has two rails along its whole width and past each side by the overhang, and shares them
  with its neighbors in the run. That includes a run that a limit has cut short.
- Every inch of rail carries a panel, is within the overhang of one that it carries, or bridges the
  gap between two of a run. No two rails overlap, so each inch is counted once.
- The totals of panels, watts, rails and inches of rail add up the layouts, and the cut list has the
  right number of each length.
- The sheet's tables have a row for each run, walkway leg and mark. A mark's row gives its position
  and size, or for shade those of the box round it, which may have a panel in it.

**Pins stay put, and marks stay on the roof.**

- Painting, erasing, reshaping, a setting or a change of layout leaves every pin as it was. Moving a
  face earlier or later leaves every face as it was.
- A drag, or the pin tool, moves or removes no pin but the one that was pressed on. A key, a field
  or a button that edits the selection moves or removes no pin but the selected one. The other ways
  to let pins go are "Unpin all", unpinning those in red, removing a face, replacing the job, Undo
  and Redo.
- Pinning a placed panel where it stands never lowers the whole roof's count, whatever the limits
  and the other pins are. **Pinning a spare place can lower it.** Neither shrinks the full layout.
- No drag, key, field or button moves or resizes a mark that's on the roof so that it's off.

**The limits are kept.**

- The roof never gets more panels than were sold, nor a face more than its own limit.
- What's placed is part of the full layout, with the same walkway, so no limit moves a panel. With
  no limits, it's the whole full layout.
- The roof gets as many of those panels as the limits allow, given the numbers that each run may
  have.
- A new pin is refused if the pins would then pass a limit.
- If they pass one some other way, the limit takes away layouts and not pins. That happens to a face
  just when it has more pins than its own limit, and to every face just when those with a layout
  have more pins than panels were sold.

**New and Open** replace the job only after finding no unsaved work, or after asking whether to save
it.

### Where the proofs stop

- The search for a layout isn't proved, and nor is the choice of which panels to place. Their
  answers are checked on every call, and the check is proved to accept only layouts that keep the
  rules. A bad answer would be a panic, and not a drawing.
- That an outline doesn't cross itself, and that settings are in range, is checked whenever one is
  made or read from a file.
- The few inches of rail between two panels of a run are held to the setbacks only as far as the
  overhang reaches, so the tip of a notch, or of its setback, may reach the rest.
- The proofs are about calls that return, so they don't rule out a panic. Those about keys, fields
  and buttons rest on Stet's model of a page, which is experimental.

## What's only tested

What's under "The other rules", below, rests on tests and not on proofs. So do these:

- **Every count on the page and the sheets equals the panels drawn.** No proof says what a view
  draws, or that it's given the right face's layout. Sheets are read back in Chromium, and their
  tables, measurements, cut list, rulers, labels and drawing are compared with each other, with the
  job and with answers worked out by hand. Printing is tested by print styles, and not on paper.
- The page makes an edit to the face that's shown, stores it, and lets pins go only when you ask. It
  checks a new pin against the right limits, and allows the moves of a mark that stay on the roof.
- Any placed panel can be pinned, each way of pinning is given the layout that's shown, and the
  count outlasts a reload.
- The search's answers pass their check on random roofs, and the check accepts good layouts. The
  part of it that looks at a layout's style, level rows and shortest run is tested by examples.
- The check of an outline is right, and no part of a face is taken to be off it. Both are compared
  with slow models.
- Working out the numbers of panels that a run may have, and the choice of panels under a limit, are
  compared with a slow model that tries every choice, on up to three small faces.
- On a face with no pins, no other level rows of the chosen style hold more panels beside the
  walkway that's drawn. If its corners are square, a walkway is found whenever there is one. Both
  are compared with slow models, on small roofs.
- The best mix is never worse than one way alone. On 150 ordinary roofs, no mark is charged for
  panels that fit beside the walkway that's found without it.
- A face with no layout gives the right reason, and kilowatts and feet of rail are rounded rightly.

## The best layout isn't promised

Every straight walkway is tried, and those that climb with sidesteps along a row or between two
rows, but only a few others. So a face may get fewer panels than would fit, even none, and a cost
may be too high or too low. These are the worst shortfalls seen, against slower searches and the
layouts found with a mark removed or a panel pinned:

- With the starting settings it was **2 panels**. Of about 8,900 layouts on 3,000 random faces, 26
  were one short and 7 were two short.
- With random panels, gaps, walkways and shortest runs, on as many faces, it was **6 panels**. That
  face got 4 where 10 fit, with a 6 in gap, a 46 in walkway and at least 4 on a rail.

A winding way beside a slanted edge may be missed altogether. A face with its corners at (0, 0),
(84, 0), (216, 168), (480, 168), (480, 336), (132, 336) and (132, 168), in inches, gets no layout
because the widest way found is 35 in, though a 46 in walkway would get up its slanted part.

## The other rules

### Faces and marks

- Lengths are whole inches, along the slope. A face can be up to 100 by 50 feet, with 24 corners. At
  that size an edit can take a second, and the costs take longer.
- Positions are measured from the face's leftmost and lowest points, so a corner that's one of those
  may not read as it was typed. Shade moves in steps of 6 inches, even if its position is typed.
- A mark is off the roof if no part of it is inside the box round the face, and a move that's
  refused for that says so. Reshaping a face may still leave a mark off it. That mark can be edited
  and removed, but a drag has to bring it back.
- A mark's margin has square corners.
- A mark's cost is the panels gained by refitting without that one mark, so costs don't add up. Two
  marks in one place, as a double click paints, each cost nothing.

### Walkways

- A walkway's eave and ridge have to be exactly level. If several are at that height, any will do,
  and you can rule one out by giving it another kind. The others keep their kinds and setbacks.
- Every face needs its own walkway, and a neighbor's doesn't count. So a triangular hip end gets no
  layout, and nor does a face that's shorter up the slope than the walkway is wide.
- A walkway may cross shade, setbacks and margins, and may run right along an edge. It runs square
  to the eave and turns at right angles.
- A painted walkway is a mark, so it's kept bare. It's followed where that's easy, but doesn't stand
  in for the walkway that's required.

### Rows and rails

- A row runs level across the whole face, its panels face one way, and rows are at least the gap
  apart. No run is shorter than "Fewest on a rail", unless it includes a pinned panel.
- Where it gains a panel, a run may pass a sliver of shade, or the tip of a notch, that fits in the
  gap between two of its panels. It never passes any other mark in that way.
- With "Rows share a rail", rows that meet use one rail between them. It lies half a gap outside its
  row, so the row stands up to 3 inches further from a clearance.
- Rails that overlap along one line are one rail, though their runs are still listed apart. Rails
  that only meet end to end are two. A rail is counted as one however long it is.
- An overhang can cost panels, though a rail's end may pass under another panel. A panel stands
  further from a margin only where a rail's end would be in it, and from a setback only where an
  end, or the strip between the two ends, would be. The required walkway stays the overhang away
  from a panel's whole side, even where it turns.
- The drawings, the cut list and the totals use a rail's whole length. A run's position and size,
  and the dimensions, are those of its panels. A sheet gives the overhang, unless it's 0.

### Pins

- A pin is a panel's bottom left corner and the way it faces, so a new panel size grows from there.
- If a pin or its rails come to break a rule, it turns red, and the face has no layout until that's
  mended. If two pins crowd each other, it's the later one that turns red.
- When a panel is pinned where it stands, the face remembers the layout that was shown, which is
  saved with the job. That's offered if it has more panels than a fresh search finds, for as long as
  it keeps every rule and suits the style and the settings. It's forgotten with the last pin.
- It's also offered in place of a fuller layout, if the pinned panel was placed and the limits would
  leave the whole roof fewer from that fuller one. That holds whatever the limits later become,
  until a search finds more panels than the layout that was passed over. Each later pin in the full
  layout decides it again.

### Limits

- Of the ways to place the most panels, the first face gets as many as it can, then the second, and
  so on. Each face then uses the fewest runs that it can. Going from the lowest row up, and from
  left to right, the choice with the earlier panel wins.
- A face with no layout holds no panels. If it had none anyway, it keeps its own reason when the
  pins pass a limit. Moving or turning a pin doesn't make it a new one.
- Spare places are drawn on the plan as faint outlines, and aren't counted or printed. Only the pin
  tool acts on one, by putting a panel there.
- The style cards and the costs describe the full layout, and say so on a face with fewer placed.
- With "Panels sold", the page and every sheet say how the roof stands, and warn if it's short.
- A face that the limits leave empty gets no sheet. One with no layout, or with no room for a panel
  in the first place, keeps its sheet.

### Typing

- An entry is kept once you press Enter or leave its field, and any length can be typed in feet and
  inches, as in `3'` or `1' 6"`.
- A measurement beside the plan is rounded to the inch. A bare number is in feet for a position or a
  face's size, and in inches for a mark's size.
- A setting becomes just what was typed, or else stays as it was while a notice says what's allowed.
  So `1.5'` becomes 18 in and `1.4'` is refused. A bare length is in inches, and watts and counts
  are plain whole numbers. The up and down keys step from what's in the field.
- "Rail overhang" is from 0 to 6 inches, "Panels sold" from 1 to 999, and "Most on this face" from 0
  to 999. An empty limit is no limit. The limits aren't stepped, and their notice may only say that
  an entry isn't valid.

### Saving

- The browser keeps one job, which every tab shares, and it can be saved to a file. An older job's
  file gets the starting value for a setting that it lacks, which is 0 for the overhang and no limit
  for either limit. The sample has those too. A blank roof keeps the settings, but has no limits.
- Undo goes back 200 steps, until the page is reloaded or another tab changes the job. "Remove face"
  doesn't ask first, and Undo brings the face back.
- When New or Open asks, you can save the job to a file, go on without saving, or cancel. They don't
  ask about the untouched sample, or a job that's just as they left it or as it was last saved. A
  tab knows only of what it has opened and saved itself since it was loaded, and otherwise asks. The
  page can't tell if the browser's download is canceled, but Undo brings the old job back.

## The code

    stet prove --thorough              # proves the claims
    stet test --thorough --scripts     # runs the tests, some of them in Chromium
    stet release                       # writes the site to site/dist

It's all in site/src, and the claims about every handler are at the top of app.stet. The first six
folders have no vars or views.

| Folder | What's in it |
|-|-|
| rules | Geometry, the rules and their proofs. Start with layout.stet |
| fitter | The search for rows and walkways. Start with fit.stet, and then contest.stet |
| job | What's saved, the starting shapes, and the proof that a layout is on its face |
| limits | Which panels of the full layouts are placed. Start with placement.stet |
| editing | What each tool and gesture does to a face, and the proof that a pin loses no panel |
| words | Lengths and sentences |
| drawing | The picture that the plan and the sheets share |
| ui | The state, and the views for painting and fitting |
| sheet | The printed sheets |

It uses Stet's look, icons, tabs, menus, dialog, toasts, tooltips, shortcuts, uploads, undo,
data_table and zoomable. These parts were left out:

- The plan doesn't use extra/zoomable, since that takes drags and the arrow keys, which paint and
  nudge there. The sheets do use it.
- The costs don't use extra/data_table, since they're a ranked list of buttons with bars.
- The order of faces doesn't use extra/sortable, since they're tabs and it draws a list of its own.
  Two buttons beside the tabs move the face that's shown.
- The side columns don't use extra/panes, since they have a natural width and stack on a phone.
