import test_tabs { BrowserTab, css, open_tab }
import ../rules/generators { FineStreet }
import ../rules/helpers as streets { kept, residents, weekdays }
import ../rules/kerb { Span, Stretch }
import ../rules/model
import ../rules/street { Source, Street }
import ./helpers {
  begin_stretch, cards, choose, open_panel, open_with_saved, save, stored_streets, verdicts,
}

with test_tabs

test "surveying the rest of the street shows what agrees there and what doesn't" {
  tab = open_tab("/")
  tab.click("Enter the survey for 102–120 m")
  tab.type("To (m)", "114")
  tab.click("Save")
  expect verdicts(tab).last_items(2) == ["89.6–114 m: Agrees", "114–120 m: Not surveyed"]

  tab.click("Enter the survey for 114–120 m")
  tab.type("What is here", "no_sign")
  tab.click("Save")
  expect verdicts(tab).last() == "114–120 m: Differs now"
  expect tab.is_visible("There is no sign here.")
}

test "correcting a sign's hours to run past midnight settles its difference" {
  tab = open_tab("/")
  choose(tab, 3, :amend_order)
  open_panel(tab, "Sign survey")
  tab.click("Edit 58–70 m, No waiting")
  tab.type("Ends", "03:00")
  expect tab.has_text(css(".reads-as"), "Fri–Sun 22:00–03:00 next day")
  tab.click("Save")
  expect verdicts(tab).has("58–70 m: Agrees")
  expect tab.has_text(css(".toast"), "1 difference that you had decided")
}

test "a mistake keeps the form as it was, and Cancel forgets it" {
  set_time_limit(120s)
  tab = open_tab("/")
  open_panel(tab, "Sign survey")
  tab.click("Add a stretch")
  tab.type("To (m)", "130")
  tab.click("Loading")
  tab.click("Save")
  expect tab.is_visible("The street ends at 120 m.") and tab.is_checked("Loading")
  tab.type("To (m)", "110")
  tab.type("Ends", "")
  tab.click("Save")
  expect tab.is_visible("Enter both times, or tick “All day”.")

  tab.click("Cancel")
  expect tab.is_disabled("Undo")
  tab.click("Add a stretch")
  expect tab.value("From (m)") == "102"
    and tab.value("To (m)") == ""
    and not tab.is_checked("Loading")
}

test "an order can replace the middle of another" {
  tab = open_tab("/")
  open_panel(tab, "Orders")
  tab.click("Add a stretch")
  tab.type("From (m)", "83")
  tab.type("To (m)", "89.6")
  for label in ["Residents", "Blue Badge", "Sat", "Sun", "All day", "Replace what is there"] {
    tab.click(label)
  }

  tab.click("Save")
  expect tab.texts(css("tbody td:not(:last-child)"))
      .last_items(16)
      .chunks(4)
      .list()
      .map(row => row.join(" | "))
    == [
      "70–83 m | 13 m | Residents only | Mon–Fri 08:30–18:30",
      "83–89.6 m | 6.6 m | Blue Badge only | At all times",
      "89.6–114 m | 24.4 m | Residents only | Mon–Fri 08:30–18:30",
      "114–120 m | 6 m | No waiting | At all times",
    ]
  expect verdicts(tab).has("83–89.6 m: Agrees")
}

test "a stretch that another tab has deleted isn't brought back by saving its form" {
  (first, second) = (open_tab("/"), open_tab("/"))
  open_panel(first, "Orders")
  first.click("Edit 0–6 m, No waiting")
  open_panel(second, "Orders")
  second.click("Delete 0–6 m, No waiting")
  first.click("Save")
  expect first.is_visible("This stretch has been changed in another tab.")
}

test "saving a stretch as it was keeps what Redo would bring back, and her place in the table" {
  tab = open_tab("/")
  choose(tab, 1, :change_sign)
  tab.click("Undo")
  open_panel(tab, "Orders")
  tab.press_in("Edit 6–19 m, Residents only", "enter")
  tab.press("enter")
  expect tab.is_disabled("Undo") and tab.is_enabled("Redo")
  expect tab.is_focused("Edit 6–19 m, Residents only")
}

fn still_signed(spans: Str) -> Text {
  "The survey has signs on {spans}. If they have gone, tick “Replace what is there”."
}

test "a sign that has gone is refused until she ticks Replace, and then its kerb differs" {
  tab = open_tab("/")
  before = verdicts(tab)
  begin_stretch(tab, "Sign survey", :no_sign, "10", "30")
  expect save(tab) == still_signed("9–36 m")
  expect ["From (m)", "To (m)", "What is here"].map(it => tab.value(it)) == ["10", "30", "no_sign"]
  expect verdicts(tab) == before

  tab.click("Replace what is there")
  expect save(tab) is none
  expect verdicts(tab)[2..5] == ["9–10 m: Agrees", "10–30 m: Differs now", "30–36 m: Agrees"]
  expect tab.texts(css(".totals dd")) == ["18", "9"]
}

test "no sign may be entered on kerb that only touches a sign" {
  tab = open_tab("/")
  begin_stretch(tab, "Sign survey", :no_sign, "102", "120")
  expect tab.count(css(".overlap")) == 0 and save(tab) is none
}

fn edit_into_no_sign(sign: Str) -> Text? {
  tab = open_tab("/")
  open_panel(tab, "Sign survey")
  tab.click("Edit {sign}")
  tab.type("What is here", "no_sign")
  save(tab)
}

test "a sign can be edited into no sign, unless another sign is there" {
  expect edit_into_no_sign("83–89.6 m, Blue Badge only") is none
  expect edit_into_no_sign("58–70 m, Loading only") == still_signed("58–70 m")
}

const mill_lane = Street { name: "Mill Lane", length: 300, orders: [residents(0, 200)] }

test "a sign counts over no-sign kerb, and only new kerb counts against editing that entry" {
  set_time_limit(120s)
  tab = open_with_saved([mill_lane])
  for (kind, from, to) in [
    (Kind.no_sign, "0", "20"),
    (:bay, "5", "15"),
    (:no_waiting, "25", "30"),
  ] {
    begin_stretch(tab, "Sign survey", kind, from, to)
    expect save(tab) is none
  }

  expect verdicts(tab).has("5–15 m: Agrees")
  tab.click("Edit 0–20 m, Surveyed, with no sign")
  tab.type("To (m)", "25.1")
  expect save(tab) == still_signed("25–30 m")

  // The bay isn't in her way, but Replace would take it too.
  expect named_cuts(tab) == [
    "Residents only, Mon–Fri 08:30–18:30, on 5–15 m",
    "No waiting, Mon–Fri 08:30–18:30, on 25–25.1 m",
  ]
  tab.type("To (m)", "25")
  expect save(tab) is none and verdicts(tab).has("5–15 m: Agrees")
}

// The form starts with Residents ticked.
fn begin_bay(tab: BrowserTab, panel: Str, users: [Group], from: Str, to: Str) {
  begin_stretch(tab, panel, :bay, from, to)
  for group in Group.all {
    if users.has(group) != (group is :residents) { tab.click(group.label) }
  }
}

fn clashes_with(where_and_when: Str) -> Text {
  "This clashes with {where_and_when}: the bays in force then would have no kind of user in common. "
    + "A shared bay is one stretch with several users. Enter it that way, or tick “Replace what is there”."
}

test "a bay for other users is refused until she ticks Replace" {
  tab = open_with_saved([mill_lane])
  begin_bay(tab, "Orders", [:paying], "10", "30")
  expect save(tab) == clashes_with("0–20 m on Monday 08:30")
  expect tab.value("To (m)") == "30" and tab.is_checked("Pay by phone")
  expect tab.texts(css(".totals dd"))[0] == "4"

  tab.click("Replace what is there")
  expect save(tab) is none and tab.texts(css(".totals dd"))[0] == "2"
}

test "a refusal saves nothing, and adds nothing to Undo" {
  tab = open_with_saved([Street { ..mill_lane, signs: [kept(0, 200, [:loading])] }])
  stored = tab.stored(:unsent, "casebook")
  begin_stretch(tab, "Sign survey", each(Kind.no_sign, Kind.bay), "10", "30")
  expect save(tab) is not none

  // Undo can't be pressed while the dialog is open, whatever it holds.
  tab.click("Cancel")
  expect tab.is_enabled("New street") and tab.is_disabled("Undo")
  expect tab.stored(:unsent, "casebook") == stored
}

test "Sunday's hours clash with Monday's, unless they only touch" {
  tab = open_with_saved([mill_lane])
  begin_bay(tab, "Orders", [:paying], "0", "20")
  for day in weekdays + [:sunday] { tab.click(day.short) }
  tab.type("Starts", "22:00")
  tab.type("Ends", "09:00")
  expect save(tab) == clashes_with("0–20 m on Monday 08:30")
  tab.type("Ends", "08:30")
  expect save(tab) is none
}

test "no waiting doesn't clash with a bay" {
  tab = open_with_saved([mill_lane])
  begin_stretch(tab, "Orders", :no_waiting, "0", "20")
  for label in ["Sat", "Sun", "All day"] { tab.click(label) }
  expect save(tab) is none
}

test "a sign doesn't clash with an order" {
  tab = open_with_saved([mill_lane])
  begin_bay(tab, "Sign survey", [:disabled], "0", "20")
  expect save(tab) is none
}

test "a third bay is refused if it shares a user with each of two, but none with both" {
  set_time_limit(120s)
  tab = open_with_saved([mill_lane])
  begin_bay(tab, "Sign survey", [:residents, :business], "0", "20")
  expect save(tab) is none
  begin_bay(tab, "Sign survey", [:business, :paying], "0", "20")
  expect save(tab) is none
  begin_bay(tab, "Sign survey", [:residents, :paying], "0", "20")
  expect save(tab) == clashes_with("0–20 m on Monday 08:30")
}

test "two tabs can't each enter one of two bays that clash" {
  set_time_limit(120s)
  (first, second) = (open_with_saved([mill_lane]), open_tab("/"))
  begin_bay(first, "Orders", [:paying], "20", "30")
  begin_bay(second, "Orders", [:loading], "25", "30")
  expect save(second) is none
  expect save(first) == clashes_with("25–30 m on Monday 08:30")
}

test "the warning follows what she types, and the Replace box keeps the focus" {
  sharing = "This shares kerb with what is listed below."
  tab = open_with_saved([mill_lane])
  begin_bay(tab, "Orders", [:residents], "10", "30")
  expect tab.texts(css(".overlap p")) == [
    "{sharing} Unless you replace what is there, that still applies, and a driver has to satisfy both.",
  ]
  tab.click("Residents")
  expect tab.texts(css(".overlap p")) == [sharing]
  tab.click("Pay by phone")
  expect tab.texts(css(".overlap p"))
    == ["This contradicts what is there, and can’t be saved unless you replace that."]
  tab.click("Replace what is there")
  expect tab.texts(css(".overlap p")) == [sharing] and tab.is_focused("Replace what is there")
}

fn named_cuts(tab: BrowserTab) -> List<Text> { tab.texts(css(".overlap li")) }

fn rows(tab: BrowserTab) -> List<Text> { tab.texts(css("tbody tr")) }

test "the form names what Replace would cut, ticked or not, and just that goes" {
  set_time_limit(120s)
  four: List<Text> = [
    "Residents or Pay by phone, Mon–Fri 08:30–18:30, on 50–58 m",
    "Loading only, Mon–Sat 07:00–19:00, on 58–70 m",
    "No waiting, Fri–Sun 22:00–03:00 next day, on 58–70 m",
    "Residents only, Mon–Fri 08:30–18:30, on 70–72 m",
  ]

  tab = open_tab("/")
  open_panel(tab, "Orders")
  before = rows(tab)
  begin_bay(tab, "Orders", [:residents], "50", "72")
  expect named_cuts(tab) == four
  tab.click("Replace what is there")
  expect named_cuts(tab) == four
  tab.type("From (m)", "58")
  tab.type("To (m)", "70")
  expect named_cuts(tab) == four[1..3]

  expect save(tab) is none
  after = rows(tab)
  expect before.filter(row => not after.has(row)) == before[4..6] and after.size == 7
  expect before[4].contains("Loading only") and before[5].contains("No waiting")
}

test "an edited sign's old self isn't named, and the ban that is named stays without Replace" {
  tab = open_tab("/")
  open_panel(tab, "Sign survey")
  tab.click("Edit 58–70 m, Loading only")
  expect named_cuts(tab) == ["No waiting, Fri–Sun 22:00–midnight, on 58–70 m"]
  tab.type("Ends", "18:00")
  expect save(tab) is none and tab.is_visible("Edit 58–70 m, No waiting")
}

// Reads a line of the form's list back into a restriction's words and its kerb.
fn read_cut(line: Str) -> (Text, Span) {
  (wording, some(kerb)) = line.cut_text(", on ") else panic("{line} gives no kerb")
  (from, some(to)) = kerb.cut_text("–") else panic("{line} gives no end")
  [start, end] = [from, to].filter_map(words.read_distance) else panic("{line} can't be read")
  (wording, Span { from: start, to: end })
}

fn wordings_at(stretches: [Stretch], place: Int) -> List<Text> {
  model.covering(stretches, place)
    .filter_map(stretch => stretch.restriction)
    .map(rule => "{words.users(rule.users)}, {words.times(rule.hours)}")
}

test "on any street, what Replace takes from each place is what the form named there" {
  set_time_limit(180s)
  seed = each(0..6)
  fine = FineStreet { length: 300, car_length: 50, seed: u64(seed) }
  (source, panel) = [(Source.orders, "Orders"), (Source.signs, "Sign survey")][seed % 2]
  tab = open_with_saved([fine.street()])
  var before = fine.street()
  for entry in fine.entries() {
    (from, to) = (words.in_metres(entry.span.from), words.in_metres(entry.span.to))
    begin_stretch(tab, panel, :no_waiting, from, to)
    if tab.is_visible("Replace what is there") { tab.click("Replace what is there") }
    named = named_cuts(tab).map(line => read_cut(line))
    expect save(tab) is none
    expect named == named.sorted_by(cut => cut.1.from)

    after = stored_streets(tab)[0]
    kept_or_cut = after.stretches(source)[..after.stretches(source).size - 1]
    for place in 0..before.length {
      left = wordings_at(kept_or_cut, place)
      lost = wordings_at(before.stretches(source), place).filter(it => not left.has(it))
      expect Set.of(named.filter(cut => cut.1.has(place)).map(cut => cut.0)) == Set.of(lost)
    }

    before = after
  }
}

test "Save is on the screen with the list that it would cut, however long that is" {
  set_time_limit(120s)
  (width, height) = each((1366, 900), (320, 568))
  orders = List.filled_by(100, i => kept(i * 20, i * 20 + 10, [:loading]))
  tab = open_with_saved([Street { name: "Long Lane", length: 2000, orders }])
  tab.resize(width, height)
  begin_bay(tab, "Orders", [:residents], "0", "200")
  tab.click("Replace what is there")
  expect named_cuts(tab).size == 100 and tab.is_visible("Replace would cut 100 restrictions:")

  tab.focus("Save")
  for box in [tab.bounding_box(css(".overlap")), tab.bounding_box("Save")] {
    expect box.y >= 0.0 and box.y + box.height <= F64(height)
  }

  expect save(tab) is none
}

test "Replace names two stretches that meet as one, and cuts them both" {
  tab = open_tab("/")
  begin_bay(tab, "Orders", [:residents], "10", "30")
  expect tab.is_visible("Replace would cut 1 restriction:")
  expect named_cuts(tab) == ["Residents only, Mon–Fri 08:30–18:30, on 10–30 m"]

  tab.click("Replace what is there")
  expect save(tab) is none
  expect tab.texts(css("tbody td:first-child"))[..5]
    == ["0–6 m", "6–10 m", "10–30 m", "30–36 m", "36–58 m"]
  open_panel(tab, "Differences")
  expect cards(tab).size == 4 and tab.texts(css(".totals dd"))[0] == "18"
}
