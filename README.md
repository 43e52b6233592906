# Solar Roof Fitter

Paint a roof with its vents, chimneys, skylights, shade and walkways, and type the clearances that
the town requires. The page fits whole panels into tidy rows as you work, keeps a walkway open from
eave to ridge, shows what each obstruction costs, and prints a dimensioned sheet for each face.

It runs in the browser, with no server. It's written in Stet, whose pages are experimental, and has
been tried only in Chromium.

    stet run --watch                   # serves the page
    stet prove --thorough              # proves the claims
    stet test --thorough --scripts     # runs the tests, some of them in Chromium
    stet release                       # writes the site to site/dist

## Using it

1. **Shape each face.** Add one from the menu, and drag its edges and corners or type its size.
   Click an edge to say what kind it is, or to add a corner.
2. **Paint what's in the way.** Click to add the usual size, or drag. Shade is brushed on. Select
   anything to type exactly where it is, as in `12' 6"`.
3. **Type the town's clearances** and the panel's size. The starting numbers are only examples.
4. **Pick a layout:** upright, sideways or the best mix. Pin a panel or drag it somewhere, and the
   others are fitted round it.
5. **Print the permit sheets,** which have dimensions, runs, and panel and rail counts.

The job is kept in the browser, and can be saved to a file. Undo goes back 200 steps, until the page
is reloaded or another tab changes the job. Help lists the keys.

## The rules

1. No panel overlaps another panel, the roof's edge or a clearance.
2. A layout is offered only if its walkway keeps the full width from eave to ridge.
3. The listed count equals the panels drawn.
4. Pinned panels stay put. If one comes to break a rule, no layout is offered until that's mended.

### What's proved

The page offers, draws and prints panels only from a `Layout`. These hold for every one:

- No two panels overlap.
- No panel is on a mark, or inside the margin that was typed for that kind of mark.
- No edge crosses a panel, and every point of a panel is at least the typed setback from every point
  of every edge, slanted ones included.
- A square as wide as the required walkway can slide from an eave to a ridge, meeting both across
  its whole width, without crossing an edge or overlapping a panel, vent, chimney or skylight.
- Every pinned panel is in the layout, just where it was pinned.
- The panel totals, and the counts of the runs added together, equal the number of panels.

The fitter's search isn't proved. Its answer is checked on every call, and that check is proved to
accept exactly the layouts that keep the rules. A bad answer would be a panic, and never a drawing.

### What's only tested

- Working out a face's edges from its corners, and which side of them is the roof.
- That the fitter's answers pass the check, on random roofs.
- That no other level rows hold more panels beside a given walkway, and that on a face with square
  corners a walkway is found whenever there is one. Both are compared with slow models, on small
  roofs with no pins.
- Rails, power, costs, and the sheet's dimensions.
- All that the page does and draws, including that it draws the panels that it counts, and that
  only moving or unpinning changes a pin.

The best layout of all isn't promised. Every straight walkway is tried, but only a few winding ones,
and a winding way that only just fits beside a slanted edge may be missed.

## Where the brief was silent

The first two are worth checking against your town's code.

- **Every face needs its own walkway,** to a level ridge at least that wide. So a triangular hip end
  gets no layout.
- **A walkway may cross shade, setbacks and margins,** and may run right along an edge. It runs
  square to the eave and turns at right angles. A painted walkway is kept bare, and is followed
  where that's easy.
- Lengths are whole inches, along the slope. A face can be up to 100 by 50 feet, with 24 corners.
- A mark's margin has square corners.
- A mark's cost is the panels gained by refitting without that one mark, so costs don't add up.
- A row runs level across the whole face, and its panels face one way. Panels side by side are a
  run, which shares two rails. With "Rows share a rail", rows that meet use one rail between them.
  A rail is counted as one however long it is, with no overhang.
- Runs shorter than "Fewest on a rail" are left out, unless they include a pinned panel.

## The code

It's all in site/src. The first five folders have no vars or views.

| Folder | What's in it |
|-|-|
| rules | Geometry, the rules and their proofs. Start with layout.stet |
| fitter | The search for rows and walkways |
| job | What's saved, and the starting shapes |
| editing | What each tool and gesture does to a face |
| words | Lengths and sentences |
| drawing | The picture that the plan and the sheets share |
| ui | The state, and the views for painting and fitting |
| sheet | The printed sheets |

It uses Stet's look, icons, tabs, menus, dialog, toasts, tooltips, shortcuts, uploads, undo,
data_table and zoomable. These were left out:

- extra/zoomable on the plan, since it takes drags and the arrow keys, which paint and nudge there.
  The sheets use it.
- extra/data_table for the costs, which are a ranked list of buttons with bars.
- extra/panes, since the side columns have a natural width, and have to stack on a phone.
