// The line under the sheet, which says the most useful thing that it can.
import ../hand { Tool }
import ../report { GrooveReport, Report }

pub fn caption_for(report: Report, tool: Tool, shows_prices: Bool) -> Text {
  if tool is :brush(_) and report.is_blank {
    return "Paint anything. If you don't, the ink will lie evenly over the whole sheet."
  }

  if tool is :brush(_) { return hint_for(tool) }
  if report.pointed_at is some(groove) { return describe(groove) }
  if report.stranded > 0 {
    return "The cuts have stranded {report.stranded.with_noun("grain", "grains")}. Draw a groove to free the ink."
  }

  if shows_prices { about_prices } else { hint_for(tool) }
}

const about_prices =
  "The lines join equal prices. Every grain gains just what its trip costs, so no plan is cheaper."

fn describe(groove: GrooveReport) -> Text {
  kind = match groove.width {
    :narrow => "narrow groove"
    :ordinary => "groove"
    :wide => "wide groove"
  }

  "This {kind} is {groove.millimeters} mm long, with {groove.grains_to_cross.with_noun("grain", "grains")} still to enter it."
}

table hint_for(tool: Tool) -> Str {
  :knife    => "Drag across the grooves to cut them, and the ink will find another way."
  :graver   => "Drag from any well to another for a short cut, or along a groove to widen it."
  :brush(_) => "However much you paint, the picture gets the same 100,000 grains."
}
