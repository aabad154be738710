import test_tabs { BrowserTab, css, open_tab, role, wait }
import ../page_helpers { open_with }
import ../rules/examples
import ../rules/helpers { outline_with, plan_of }
import ../rules/outline { Item, group_of }
import ../rules/plan { Plan }

with test_tabs

test "the sequence lists the slots in order, and a click sends the car to one" {
  tab = open_tab("/")
  tab.click(role(:tab, "Sequence"))
  slots = tab.texts(css(".slot"))
  expect slots[..4]
    == ["1 Rear suspension", "2 Front suspension", "3 Rear suspension", "4 Brake pressure"]
  expect [slots[5], slots[11], slots[17], slots[23]]
    == ["6 Engine speed", "12 Oil pressure", "18 Gear", "24 Tyre pressure"]
  tab.click("18 Gear")
  expect tab.texts(css(".on-air")) == ["Slot 18: Car › Gear"] and tab.texts(css(".who")) == ["Gear"]
}

fn open_sequence(plan: Plan, window: (Int, Int)) -> BrowserTab {
  tab = open_with(plan)
  tab.resize(window.0, window.1)
  tab.click(role(:tab, "Sequence"))
  tab
}

// Text that's cut off still reads whole, so this goes by the layout.
fn is_anything_cut(tab: BrowserTab) -> Bool {
  tab.overflows_horizontally(css(".sequence :is(th, td, .slot)"))
}

test "the flat list's slots have their whole names, on a laptop and on a phone" {
  tab = open_sequence(examples.flat_list(), each((1366, 768), (390, 800)))
  slots = tab.texts(css(".slot"))
  expect slots[1] == "2 Rear suspension" and slots[9] == "10 Oil temperature"
  expect not is_anything_cut(tab)
}

test "with 120 sensors at the top, each slot has its own whole number and name" {
  set_time_limit(120s)
  outline = outline_with(List.filled_by(120, id => Item.sensor(id)))
  names = List.filled_by(120, at => "Probe {at + 1}")
  plan = plan_of(outline, List.filled(120, (0, 600_000)), names: names)
  tab = open_sequence(plan, each((1366, 768), (390, 800)))
  expect tab.texts(css(".slot"))[99..107] == List.filled_by(8, at => "{100 + at} Probe {100 + at}")
  expect not is_anything_cut(tab)
}

// The names run from the shortest to the widest that's allowed. The first entry is a group, so the
// rows that are drawn later have other names, and one plan's numbers reach five digits.
test "whatever the outline, names and window, every slot can be scrolled to and read whole" {
  set_time_limit(240s)
  names: List<Text> = ["i", "Oil temperature", "W".repeat(40), "油".repeat(40)]
  (width, rounds) = each((1, 200), (2, 4), (7, 60), (20, 500), (40, 2))
  group = group_of("Group", List.filled_by(rounds, at => Item.sensor(4 * at / rounds)))
  others = List.filled_by(width - 1, at => if at == 1 { Item.idle } else { Item.sensor(at % 4) })
  outline = outline_with([Item.group(group)] + others)
  tab = open_sequence(plan_of(outline, List.filled(4, (0, 600_000)), names: names), (390, 800))
  for window in [390, 820, 1366, 1920] {
    tab.resize(window, 800)
    for distance in [-1e6, 1e6, 1e6] {
      tab.scroll_by(css(".sequence"), distance, distance)
      wait(100ms)
      expect not is_anything_cut(tab) and not tab.overflows_horizontally(css("html"))
    }

    frame = tab.bounding_box(css(".results"))
    last = tab.bounding_boxes(css(".slot")).last() else panic("there are slots")
    expect tab.texts(css(".slot small")).last() == "{width * rounds}"
    expect last.overlaps(frame) and last.x + last.width <= frame.x + frame.width
  }
}
