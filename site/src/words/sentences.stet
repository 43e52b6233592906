// How the page words what the fitter has found.
import ../editing/draft { Refused }
import ../fitter/refusals { Clash, Excess, Refusal }
import ../rules/layout { Layout }
import ../rules/marks { max_marks }
import ../rules/outline { max_corners, max_height, max_width }

pub fn kilowatts(watts: Int) -> Text {
  hundredths = (watts + 5) / 10
  "{hundredths / 100}.{(hundredths % 100).zero_pad(2)} kW"
}

// Rail is rounded up, so that enough of it is ordered.
pub fn rail_feet(inches: Int) -> Text { "{inches.ceil_div(12)} ft" }

// How the roof stands against the contract.
pub fn about_sale(placed: Int, sold: Int) -> Text {
  if placed < sold {
    "{placed} of {sold} sold, {sold - placed} short"
  } else {
    "{placed} of {sold} sold"
  }
}

pub fn about_walkway(layout: Layout) -> Text {
  turns = layout.walkway.size - 2
  course = if turns == 0 {
    "straight from eave to ridge"
  } else {
    "from eave to ridge, with {turns.with_noun("turn", "turns")}"
  }

  "A {layout.roof.clearances.walkway} in walkway runs {course}."
}

// This goes after "is" or "would be".
pub fn about_clash(clash: Clash) -> Text {
  match clash {
    :setback(kind) => "too close to the {kind.name}"
    :mark(name) => "too close to {name}"
    :off_the_roof => "off the roof"
    :another_pin => "too close to another pinned panel"
  }
}

pub fn about_refusal(refusal: Refusal, walkway: Int) -> Text {
  course = "from the lowest eave to the highest ridge"
  match refusal {
    :pin_clashes(clash) => "A pinned panel is {about_clash(clash)}."
    :pins_block_walkway => "The pinned panels leave no room for a {walkway} in walkway {course}."
    :lacks_level(kind) =>
      "This face has no level {kind.name} for a walkway to reach. A walkway must run {course}."
    :too_narrow(none) => "No {walkway} in walkway was found {course}."
    :too_narrow(some(widest)) =>
      "The widest way found {course} is {widest} in, and the town requires {walkway} in."
    :too_many_pins(excess) => about_excess(excess, "is", "are")
  }
}

// The verb is given for one pin, and for several.
fn about_excess(excess: Excess, one: Str, several: Str) -> Text {
  match excess {
    :over_face(pins, most) => "{pins.with_noun("panel {one}", "panels {several}")} pinned on this face, and its limit is {most}."
    :over_sold(pins, sold) => "{pins} panels {several} pinned on the whole roof, and only {sold.with_noun("was", "were")} sold."
  }
}

pub fn about_refused_edit(reason: Refused) -> Text {
  match reason {
    :bad_outline => "A face needs 3 to {max_corners} corners and edges that don't cross, and can be up to {max_width / 12} by {max_height / 12} feet."
    :bad_mark =>
      "A mark needs some width and height, near the face. There can be {max_marks} of each kind."
    :off_the_face => "That would be off the roof."
    :clash(_, clash) => "That panel would be {about_clash(clash)}."
    :too_many_pins(excess) => "That can't be pinned. {about_excess(excess, "would be", "would be")}"
  }
}

expect kilowatts(9045) == "9.05 kW"
expect rail_feet(121) == "11 ft"
