// What the page tests share.
import json
import test_tabs { BrowserTab, css, open_blank_tab }
import ../job/job { Face, Job }
import ../rules/geometry { Rect }
import ../rules/helpers { gable, no_clearances, plain_hardware }
import ../rules/marks { MarkKind }

// It's 240 by 120 inches, with no clearances. So beside the walkway, it holds two rows of five
// panels, each 40 by 60 inches.
pub fn shed(marks: [(MarkKind, Rect)] = []) -> Job {
  var face = Face { name: "Shed", outline: gable(240, 120), style: :upright }
  for (kind, part) in marks { face.add_mark(kind, [part]) }
  Job { clearances: no_clearances, hardware: plain_hardware, faces: [face] }
}

pub fn open_job(job: Job) -> BrowserTab {
  tab = open_blank_tab()
  tab.store(:local, "job", json.encode(job))
  tab.visit("/")
  tab
}

pub fn enter(tab: BrowserTab, field: Str, text: Str) {
  tab.type(field, text)
  tab.press("enter")
}

// Where each matching <rect> is on the roof.
pub fn drawn(tab: BrowserTab, selector: Str, within: Str = "#plan") -> List<Rect> {
  List.filled_by(tab.count(css("{within} {selector}")), index => {
    target = css("{within} :nth-child({index + 1} of {selector})")
    [x, y, width, height] = ["x", "y", "width", "height"].map(name => number(tab, target, name))
      else panic("there are four")
    Rect(x, -y - height, width, height)
  })
}

fn number(tab: BrowserTab, target: Str, name: Str) -> Int {
  (tab.attribute(target, name) else "").to_int() else panic("it isn't a whole number")
}

// The count that's listed, which has to be the count that's drawn.
pub fn panel_count(tab: BrowserTab) -> Int {
  count = tab.count(css("#plan .panel"))
  expect tab.texts(css(".headline strong")) == [count.with_noun("panel", "panels")]
  count
}

// The reason that's given for offering nothing, when no panel or walkway may be drawn.
pub fn refusal(tab: BrowserTab) -> Text {
  expect tab.texts(css(".headline strong")) == ["No layout"]
  expect tab.count(css("#plan .panel, #plan .walkway")) == 0
  tab.texts(css(".verdict.failed")).join("")
}
