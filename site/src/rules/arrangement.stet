// A layout as a face remembers it. When a panel is pinned where it stands, a fresh search may not
// find the layout that was shown, so that one is saved with the job and competes with the search.
//
// The one with more panels wins, and the search wins a tie. But under a limit, a fuller layout can
// be worse, as when its pin stands alone and there's one panel left to place. The layout that was
// shown then gets a head start, of just enough to stay. That's saved too, so that a later change of
// limit moves no panel, though a search that finds still more panels wins after all.
import json { Json }
import ./geometry { Point }
import ./outline { is_in_reach }
import ./settings { Panel }

// Where a layout's panels and walkway were. Unlike a Layout, it may no longer keep the rules.
// It competes as if it had `head_start` more panels.
pub data Arrangement is Json { panels: List<Panel>, walkway: List<Point>, head_start: Size = 0 }
  where panels.all(panel => is_in_reach(panel.at)) and walkway.all(is_in_reach)

// Whether a fresh layout of so many panels is offered in its place.
pub fn Arrangement.gives_way_to(self, count: Size) -> Bool { count >= @panels.size + @head_start }

// Gives it the least head start with which it doesn't give way to so many panels.
pub fn Arrangement.ahead_of(self, count: Size) -> Arrangement {
  Arrangement { ..self, head_start: count + 1 - @panels.size }
}
