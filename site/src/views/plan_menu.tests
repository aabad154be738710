import test_tabs { BrowserTab, css, open_tab }
import ../page_helpers { downloaded, enter, first_step, open_file, open_saved, rows_of }
import ../rules/helpers { outline_of, plan_of, renamed }

with test_tabs

test "a saved file opens again, and a wrong one changes nothing" {
  tab = open_tab("/")
  tab.click(first_step)
  tab.click("Save the plan as a file")
  tab.add_file("plan.json", "application/json", downloaded(tab, "telemetry-plan.json").bytes)
  tab.add_file("wrong.json", "application/json", "[1, 2]".bytes)
  tab.click("Start from")
  tab.click("One flat list")
  tab.type(css("input[type=file]"), "wrong.json")
  expect tab.is_visible("That file isn't a plan that was saved from this page.")
  expect tab.is_visible("12 slots in 24 ms, and then it repeats")
  tab.type(css("input[type=file]"), "plan.json")
  expect tab.is_visible("72 slots in 144 ms, and then it repeats")
    and tab.is_visible("9 of 11 pass")
}

test "a blank plan is all idle, and its first sensor is offered a place" {
  tab = open_tab("/")
  tab.click("Start from")
  tab.click("A blank plan")
  expect tab.is_visible("Sensors 0 + idle 1 = 1 link")
    and tab.is_visible("There are no sensors yet.")
  tab.click("New sensor")
  tab.type("Name", "Speed")
  tab.click("Save")
  tab.click("Apply: List Speed last in Radio link.")
  expect rows_of(tab) == ["Speed 1"] and tab.is_visible("1 of 1 pass")
}

test "one click and a reload don't lose a plan" {
  tab = open_tab("/")
  enter(tab, "Link speed", "640")
  tab.click("Start from")
  tab.click("A blank plan")
  tab.reload()
  expect tab.value("Link speed") == "640" and rows_of(tab).size == 20
}

const sources: List<Text> = [
  "Race day, with three faults",
  "One flat list",
  "A blank plan",
  "A file",
]

fn choose(tab: BrowserTab, source: Str) {
  if source == "A file" {
    open_file(tab, plan_file.to_text(plan_of(outline_of("a"), [(1, 1)])))
  } else {
    tab.click("Start from")
    tab.click(source)
  }
}

// Each of the plans differs from an example in just one of its parts.
fn saved_work() -> List<Text> {
  (race_day, blank) = (examples.race_day(), examples.blank())
  plans = [
    Plan { ..blank, link: 640 },
    Plan { ..blank, outline: outline_of("-") },
    Plan { ..blank, channels_used: 1 },
    renamed(race_day, 6, "Ratio"),
  ]
  plans.map(plan_file.to_text) + ["A plan that this version can't read"]
}

test "no example or file replaces any kind of work before its author has agreed" {
  set_time_limit(180s)
  work = saved_work()[each(0..5)]
  tab = open_saved(work)
  for source in sources {
    choose(tab, source)
    expect tab.stored(:local, "telemetry-plan") == work
    tab.press("escape")
    expect tab.stored(:local, "telemetry-plan") == work and tab.is_disabled("Undo")
  }
}
