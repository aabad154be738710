import test_tabs { BrowserTab, css, open_tab }
import ../page_helpers { downloaded, enter, first_step, open_file, open_saved, rows_of, saved_plan }
import ../rules/helpers { outline_of, plan_of, renamed }

with test_tabs

test "a saved file opens again, and a wrong one changes nothing" {
  tab = open_tab("/")
  tab.click(first_step)
  tab.click("Save the plan as a file")
  tab.add_file("plan.json", "application/json", downloaded(tab, "telemetry-plan.json").bytes)
  tab.add_file("wrong.json", "application/json", "[1, 2]".bytes)
  tab.click("Start from")
  tab.click("One flat list")
  tab.click("Replace without saving")
  tab.type(css("input[type=file]"), "wrong.json")
  expect tab.is_visible("That file isn't a plan that was saved from this page.")
  expect tab.is_visible("12 slots in 24 ms, and then it repeats")
  tab.type(css("input[type=file]"), "plan.json")
  expect tab.is_visible("72 slots in 144 ms, and then it repeats")
    and tab.is_visible("9 of 11 pass")
}

test "a blank plan is all idle, and its first sensor is offered a place" {
  tab = open_tab("/")
  tab.click("Start from")
  tab.click("A blank plan")
  expect tab.is_visible("Sensors 0 + idle 1 = 1 link")
    and tab.is_visible("There are no sensors yet.")
  tab.click("New sensor")
  tab.type("Name", "Speed")
  tab.click("Save")
  tab.click("Apply: List Speed last in Radio link.")
  expect rows_of(tab) == ["Speed 1"] and tab.is_visible("1 of 1 pass")
}

test "one click and a reload don't lose a plan" {
  tab = open_tab("/")
  enter(tab, "Link speed", "640")
  tab.click("Start from")
  tab.click("A blank plan")
  tab.reload()
  expect tab.value("Link speed") == "640" and rows_of(tab).size == 20
}

const sources: List<Text> = [
  "Race day, with three faults",
  "One flat list",
  "A blank plan",
  "A file",
]

fn choose(tab: BrowserTab, source: Str) {
  if source == "A file" {
    open_file(tab, plan_file.to_text(plan_of(outline_of("a"), [(1, 1)])))
  } else {
    tab.click("Start from")
    tab.click(source)
  }
}

// Each of the plans differs from an example in just one of its parts.
fn saved_work() -> List<Text> {
  (race_day, blank) = (examples.race_day(), examples.blank())
  plans = [
    Plan { ..blank, link: 640 },
    Plan { ..blank, outline: outline_of("-") },
    Plan { ..blank, used_ids: Set.of([0]) },
    renamed(race_day, 6, "Ratio"),
  ]
  plans.map(plan_file.to_text) + ["A plan that this version can't read"]
}

test "no example or file replaces any kind of work before its author has agreed" {
  set_time_limit(180s)
  work = saved_work()[each(0..5)]
  tab = open_saved(work)
  for source in sources {
    choose(tab, source)
    expect tab.stored(:local, "telemetry-plan") == work
    tab.press("escape")
    expect tab.stored(:local, "telemetry-plan") == work and tab.is_disabled("Undo")
  }
}

const asking = "Replace your plan?"
const undo_hint = "Undo brings back the plan that was open."

fn at_640() -> Plan { Plan { ..examples.race_day(), link: 640 } }

test "an unchanged example is replaced with no question" {
  tab = open_tab("/")
  for (source, rows) in [(sources[2], 0), (sources[1], 12), (sources[0], 20), (sources[3], 1)] {
    choose(tab, source)
    expect not tab.is_visible(asking) and rows_of(tab).size == rows
  }
}

test "nothing is asked about a file that's the open plan, or isn't a plan" {
  tab = open_saved(plan_file.to_text(at_640()))
  open_file(tab, plan_file.to_text(at_640()))
  expect not tab.is_visible(asking) and tab.is_disabled("Undo")
  open_file(tab, "[1, 2]")
  expect tab.is_visible("That file isn't a plan that was saved from this page.")
  expect not tab.is_visible(asking) and saved_plan(tab) == at_640()
}

test "a changed plan can be kept, or replaced with or without a file, and Undo brings it back" {
  set_time_limit(120s)
  (source, rows) = each(("A blank plan", 0), ("A file", 1))
  tab = open_tab("/")
  enter(tab, "Link speed", "640")
  choose(tab, source)
  expect tab.is_visible(asking)
  tab.click("Cancel")
  expect not tab.is_visible(asking) and saved_plan(tab) == at_640()

  for answer in ["Replace without saving", "Save as a file, then replace"] {
    expect tab.downloads().is_empty()
    choose(tab, source)
    tab.click(answer)
    expect not tab.is_visible(asking) and rows_of(tab).size == rows
    expect tab.is_visible(undo_hint)
    tab.click("Undo")
    expect saved_plan(tab) == at_640() and tab.value("Link speed") == "640"
  }

  expect plan_file.from_text(downloaded(tab, "telemetry-plan.json")) == at_640()
}

test "agreeing replaces nothing once another tab has changed the plan, even back again" {
  set_time_limit(120s)
  (answer, speeds, last) = each(
    ("Replace without saving", "700", 700),
    ("Save as a file, then replace", "700", 700),
    ("Replace without saving", "700 640", 640),
  )

  (first, second) = (open_tab("/"), open_tab("/"))
  enter(first, "Link speed", "640")
  choose(first, "One flat list")
  for speed in speeds.split(' ') { enter(second, "Link speed", speed) }
  first.click(answer)
  expect first.is_visible("Another tab has changed the plan, so that wasn't done.")
  expect saved_plan(first) == Plan { ..examples.race_day(), link: last }
  expect first.value("Link speed") == "{last}" and rows_of(first).size == 20
  expect first.downloads().is_empty() and not first.is_visible(asking)
}

test "a plan that can't be read is what's saved first, even if this tab missed its coming" {
  tab = open_tab("/")
  tab.store(:local, "telemetry-plan", "From a later version", is_heard: false)
  choose(tab, "A blank plan")
  expect tab.stored(:local, "telemetry-plan") == "From a later version"
  choose(tab, "A blank plan")
  tab.click("Save as a file, then replace")
  expect downloaded(tab, "unread-telemetry-plan.json") == "From a later version"
  expect tab.downloads().size == 1 and saved_plan(tab) == examples.blank()
  expect not tab.is_visible(undo_hint)
}

test "changes that the browser had no room for are in the file that's saved first" {
  tab = open_tab("/")
  enter(tab, "Link speed", "600")
  tab.set_storage_full(true)
  enter(tab, "Link speed", "640")
  choose(tab, "A blank plan")
  tab.click("Save as a file, then replace")
  expect plan_file.from_text(downloaded(tab, "telemetry-plan.json")) == at_640()
  expect rows_of(tab).is_empty()
}
