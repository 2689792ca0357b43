# Parking Signs Against Orders

A London permit desk gets complaints when a street's signs disagree with the borough's written parking
orders. On this page, an officer enters both the orders and a survey of the signs. The page finds each
place and time of the week where they differ, helps her choose which to put right, and lists the work.
It has no server, and keeps its streets in her browser.

The page and this guide use these words:

- A **restriction** says who may park, on which days and at which hours. It's a **bay** if it's kept
  for some kinds of user, such as residents, and "No waiting" if nobody may park.
- A **stretch** is one entry in the orders or the survey: a length of kerb with its restriction. In
  the survey, a stretch can also say that its kerb has no sign.
- A **difference** is a length of surveyed kerb where the signs don't allow the same drivers as the
  orders, at some time of the week.
- A **card** is the numbered box that describes a difference. Each difference has one, unless it's so
  short that the street's measuring tolerance excuses it.
- A **remedy** is one of the two ways to settle a difference: change the sign, or amend the order.
  Choosing one is a **decision**.
- A **job** is a line in the work lists. Each decision makes a job for the sign crew or the traffic
  orders team, and each gap in the survey makes one for the surveyors.

## Starting it

You need Stet, and Node 22.15 or later. Run this in the project's folder, and then open
http://127.0.0.1:8080.

    stet run --watch

Stet's pages are experimental, and this one has been tried only in Chromium.

## From a complaint to a finished job

On a first visit, the page opens on Tanner’s Grove, a made-up street with four differences. The summary
beside its name says that 58.4 m agrees, 43.6 m differs and 18 m is not surveyed. It counts 18 resident
spaces in the orders, and 13 surveyed so far.

Suppose that a resident got a ticket on Monday at 10:00, parked 7.5 m along the street.

1. **Check the complaint.** The page starts on Monday at 10:00, so just type 7.5 beside "Check a
   complaint at". The answer is "Differs", and then "Monday 10:00. Order: Residents only. Signs: No
   waiting."
2. **Read the card.** Under Differences, card 1 is for 6–9 m, and says "differs for 168 h a week".
   "Change the sign" would mean "+1 resident space on the street", and "Amend the order" would mean
   "−1 resident space in the orders".
3. **Choose a remedy.** Press "Change the sign" on that card. The summary's 13 becomes "13 → 14", which
   is the count now and after the work. A second press would take the decision back.
4. **Hand out the job.** Open Work lists. The sign crew has "Replace signs" at 6–9 m, from "No waiting
   (At all times)" to "Residents only (Mon–Fri 08:30–18:30)". A note says "These lists leave out 3
   undecided differences." You can print the lists, or download them as a CSV.
5. **Finish the job.** Once the signs are up, press "Mark done". The complaint now reads "Agrees". The
   summary has 61.4 m agreeing, 40.6 m differing and 14 spaces surveyed so far, and three cards are left.

## Working on your own streets

Press **New street**, and then enter its stretches under **Orders** and **Sign survey**. You can also
drag along either kerb in the drawing.

The drawing shows both kerbs at the slider's time, and you can move the slider or play the week. The
**verdict strip** between the kerbs says whether each length agrees, and the **chart** under them shows
the whole week at once. Click the chart to check that place and time. A **pin** marks the place, and a
**time line** marks the time.

**Resident spaces** has the counts before and after the work, bay by bay, and **Show after the work**
draws the street as it will be. If there are many very short differences, or **slivers**, set a
measuring tolerance under **Edit street details**, in the menu at the top. Undo and Redo are at the top
too. **Download a backup** takes your streets to another browser.

## The rules

SPEC.md is the owner's brief. These are the rules that have been added to it.

### Entries that contradict each other

Unless "Replace what is there" is ticked, the form refuses two kinds of overlap. It saves nothing,
stays open, and gives the distances of what's in the way.

- It refuses **no sign, on kerb that has a sign.** When she edits a no-sign entry, kerb that it already
  covered doesn't count. A sign may be entered over no-sign kerb, and then counts.
- It refuses **a bay that clashes,** which is one that would have no kind of user in common with the
  other bays in force, anywhere on its kerb at any minute of its hours. Orders are checked among orders,
  and signs among signs. "No waiting" isn't a bay. The refusal gives a day and time for each bay that it
  names.

An edited stretch's old self doesn't count against it. Stretches that only touch share no kerb, and
hours that only touch share no minute. Every other overlap with a restriction is accepted, with a
warning. Where two restrictions are in force together, a driver has to satisfy both. So a shared bay is
one stretch with several users.

Replace clears all of the new stretch's kerb, at all hours, and not just what a refusal names. So it
also takes a night ban on a bay that it replaces, or a sign on kerb that an edited no-sign entry
already covered. Wherever the form offers Replace, ticked or not, it names each restriction that
would be cut, in order along the street, with the kerb that it would lose. An edited stretch's old self
isn't named, and stretches that meet and have the same restriction are named as one. A long list scrolls.

Contradictions that were entered before the form refused them aren't looked for. Saved streets and
backups that have them open with the same verdicts and counts as before, so they can still read
"Agrees". Such a bay can be deleted, but an edit of it is refused while it would still clash.

### Measuring tolerance

A measuring wheel is never exact, so each street's details have a tolerance, from 0 to 1 m, to the
nearest 0.1 m. It starts at 0, in older backups and saved streets too. A difference is **within
tolerance** just when all of these hold:

- It's no longer than the tolerance.
- Kerb that agrees lies directly on each side of it.
- All week, its orders allow just what the kerb on one side allows, and its signs just what the kerb
  on the other side allows. So it's only an end that has shifted.
- She hasn't decided it.

So a sliver beside another difference, unsurveyed kerb or the street's end stays a card.

"Within tolerance" is a fourth verdict, which is never drawn red, and counts under neither "Agrees"
nor "Differs". A complaint check there gives it at the minutes when the two sides differ, and "Agrees"
at the rest. These differences have no card or number, and don't count as undecided. They're in a
folded list under the cards. Choosing a remedy in that list gives one a card and a job, until the
choice is taken back. Changing the tolerance never withdraws a decision.

"Show after the work" allows the tolerance on the street as it will be. So a sliver that's a card only
because of a decided difference beside it is drawn there as within tolerance, with no number.

Resident spaces are still counted from the distances as entered, so a bay that measures a little short
can lose one. The Resident spaces tab says how the count on the street would change, if at all, were the
signs changed on all the differences within tolerance together, and no other work done.

### What a remedy says

A remedy's effect is counted over the street once her other decisions are carried out, and ends "on the
street" or "in the orders". The first row that fits applies, on a card and in the folded list.

| The remedy changes | It says |
|-|-|
| the number of resident spaces | "+1 resident space" |
| their space-hours | "Same spaces, +80 space-hours a week" |
| how many are kept for residents, at some minute | "Same spaces, at other hours" |
| how many are kept for residents alone, at some minute | "Same spaces, shared differently" |
| none of those | "No change to resident spaces" |

### The list of streets

Each entry in the list at the top gives a street's name and side, and then how it stands. The first
row that fits applies.

| The street has | Its entry ends |
|-|-|
| cards | "— 2 differences", or "— 2 differences, 1 decided" if she has decided any |
| differences within tolerance | "— within tolerance", or "— within tolerance, not fully surveyed" if there's kerb to survey too |
| kerb that hasn't been surveyed | "— not fully surveyed" |
| none of those | "— signs agree" |

Each street is judged by its own tolerance, over the whole week, whatever the slider and "Show after the
work" say. Entries follow every change at once, and are cut off at the end where there isn't room. The
ending is only in the list, and isn't saved.

### The verdict strip and the chart

In any window, both the strip and the chart have a red **mark** for each difference with a card. Both have
a hatched mark, with bold ends, for each gap in the survey. However short its kerb is, a mark is at least
6 pixels wide, and red in the chart is at least 4 high, which is nearly five hours. A click on a mark, in
either, checks that mark's own kerb.

The time line and the pin are each a pair of blue rails, with what they point to between them. A rail is
too thin to cover a mark.

Two marks can overlap if their kerb is less than 6 pixels apart, which is 1.4 m at most.
There red comes first, then gaps, and then kerb within tolerance. So two short differences can look like
one, and a difference under 3 m long can cover a short gap or a sliver beside it. A longer one gives up a
few pixels to a short gap at its end, so that both show. The cards, the gaps listed under them and the
complaint check are always exact.

The chart is blank in high contrast. A finger can't drag out a stretch, so use "Add a stretch" on a
touch screen. With "Show after the work" on, a card's Show button answers for the street as it will be.

## Where the brief is silent

### Streets and hours

- A street is one side of a road, from 1 m to 2 km long, measured to 0.1 m. The last street can't be
  deleted.
- Kerb with no order is unrestricted. Kerb with no survey entry is unsurveyed, so bare kerb has to be
  entered as "Surveyed, with no sign".
- A restriction's days are those on which its hours begin. Hours that end at the time they start
  last for 24 hours. Bank holidays, clock changes and maximum stays aren't modelled.

### Resident spaces

- A resident space is in a bay that's kept for residents, alone or with others, for some of the week.
  Unrestricted kerb isn't counted, and the count on the street leaves unsurveyed kerb out. A car takes
  5 m, which each street can set from 2 to 10 m.
- An unbroken bay has the same users and hours all week. A car can't stand across two bays whose
  users or hours differ, even while residents may use both. A restriction at other hours breaks a bay
  all week: a 10 m bay with a Sunday-night ban on its first 3 m counts one space, even on Monday.

### Decisions and jobs

- A decision covers one length of kerb for the whole week, as a sign does. Its difference is still
  reported, on its card and in the list of streets, until the job is marked done.
- If an edit changes a difference, its decision is withdrawn, and the page says so. A change of wording
  that leaves the difference the same, such as a bay entered under a yellow line, doesn't withdraw it,
  and marking the job done records the bay too.
- A card and a job name every restriction along their kerb, and say where one covers only part of
  it. That includes one that another overrules, such as a bay under a yellow line.
- The work lists say how many differences they leave out as within tolerance, and how many as undecided,
  while there are any. They do so on the page, in the printout and at the end of the CSV, where the
  undecided ones have the last row.

### Backups

- Opening a backup adds its streets, and never replaces one. A street that's here already isn't added
  again.
- A backup's street is renamed "(from backup)" if another has its name and side, so several can share
  that name.
- A backup's street is left out, and the page says why, if it has no name, a restriction with no
  days, an order with no restriction, or a difference that's decided twice. Its other streets are
  added. Such a street that's already in the browser still opens. The first of two decisions stands,
  and the other flaws have to be put right by hand before a backup can bring it back.
- One value that's out of range keeps out the whole of a backup, or all the saved streets. "What's
  checked at run time" lists the checks.

### Saving, Undo and other tabs

- Undo goes back 100 changes, and is cleared by a reload or by a change in another tab.
- A tab that has missed another's save refuses its next change, catches up, and says so. A form stays
  open, to be sent again. If two tabs change the same detail of a street, the later save wins.
- If the browser can't save, the page warns until it can, and asks before it's closed. A backup has the
  unsaved work. If another tab saves meanwhile, this one can't save again until it's reloaded.
- If the saved streets can't be read, their text is offered as a download from then on.

## How it's checked

    stet prove              # proves the claims
    stet test               # runs the tests
    stet test --scripts     # also runs the three scripts in test/, which read the drawing's pixels

The page tests and the scripts need Chromium, on the PATH or named by CHROME_PATH. To run one script
alone, build the site and say where it is:

    stet build
    SITE=site/tmp/site node test/pictures.mjs

It prints nothing if all is well, and otherwise a line for each failure.

The code is in site/src. The rules are in rules/, what the forms hold is in forms/, the wording is in
words.stet, and the screen is in views/. **Start with guarantees.stet,** which has the promises that join
several rules together. A promise about one function is a claim on that function. The longer proofs are
in rules/proofs/. The claims rest on two plain definitions:

- `Street.reading_at` says who may park at one place and minute, by the orders and by the signs. The
  two **match** when they allow the same drivers, however they're worded.
- rules/parking.stet describes **the walk**: someone goes along the kerb, and parks whole cars nose to
  tail in each unbroken bay. On the street, the walk finds no space on unsurveyed kerb.

### What's proved

These hold for every street. They're about the answers that the rules work out, and stop before those
are drawn, saved or worded, apart from "No change to resident spaces" and the endings in the list of
streets that have no number. Most don't rule out that a rule stops with an error and gives no answer.

| Comparing signs with orders | Where |
|-|-|
| Hours last their full length, past midnight into the next day, and from Sunday into Monday. | `Hours.has` |
| A driver may park just when every restriction in force lets them. | `access_at`, `restrictions_at` |
| The comparison covers every place and minute, and is right about each. | `compare` |
| Kerb agrees just when it has been surveyed and its signs match its orders all week. So unsurveyed kerb never agrees. | `verdicts_are_true` |
| The gaps listed for survey are just the kerb that the survey doesn't cover. | `unsurveyed` |
| Two adjoining stretches with the same restriction give the same comparison, bays and counts as one long stretch. The order of entry changes none of those. | `halves_say_the_same`, `any_order_says_the_same`, `joins_change_nothing` |
| A card's times are just the minutes that differ, with what each side allows then. Grouping them by day, or adding them up, neither adds nor loses a minute. | `cards_are_true`, `times_of`, `minutes_differing` |

| Tolerance, and the list of streets | Where |
|-|-|
| A difference is within tolerance just when it meets the four conditions under "Measuring tolerance". At tolerance 0, none is. | `findings_on` |
| A tolerance excuses only a shifted end. What's signed on that kerb is ordered no further away than the tolerance, and the other way round. | `tolerance_hides_no_fault` |
| Raising the tolerance can only turn "Differs" into "Within tolerance". Changing it withdraws no decision, and changes no bay or the cars that it holds. | `raising_adds_no_card` |
| On kerb within tolerance, a complaint reads "Within tolerance" in place of "Differs". No other answer changes. | `complaints_are_true` |
| The list counts the cards, and the decided cards, that she finds on opening a street. With no cards, it says "within tolerance" just when some difference is. | `entries_are_true`, `words.how_it_stands` |
| The list says "signs agree" just when all the kerb is surveyed and matches its orders all week. With no cards, it says "not fully surveyed" just when there's a gap in the survey. | `agreeing_entries_are_true`, `words.how_it_stands` |

| Resident spaces | Where |
|-|-|
| A bay is unbroken, overlaps no other, and holds all the whole cars that fit and no part of one. | `find_bays`, `bays_are_true` |
| Resident spaces, the time that they're kept for, and the spaces at the slider's time are what the walk would count. | `counts_are_true` |
| A remedy's effect is the change in the walk's count that it makes, once her other decisions are carried out. | `effects_are_true` |
| A remedy says "No change to resident spaces" just when the walk finds no change at any minute, for residents or for them alone. Other hours and different sharing are told apart as under "What a remedy says". | `effects_are_true`, `words.effect` |
| The spaces gained by changing the signs on several differences together are what the walk would count, with no other work done. | `gains_are_true` |

| Decisions and jobs | Where |
|-|-|
| Marking a job done, or previewing them all, gives both sides the restrictions of the side that she judged right, and changes no other kerb. | `finish`, `after_work` |
| A job's kerb then agrees all week. Work doesn't change which kerb counts as surveyed. | `work_settles_its_kerb` |
| If each difference is decided once, no decision overrules another. | `each_decision_counts` |
| A job's "Now" has just the restrictions that are along its kerb. Its "Should be" has just those that marking it done records. | `jobs_are_true`, `terms_along` |
| The check before a save withdraws a decision just when its difference has changed or gone. An edit can't be saved with such a decision. | `drop_lapsed`, `Casebook.put` |
| Whatever decisions were saved, a street opens with at most one for each of its differences, and with no others. | `with_standing_decisions` |

| Forms and backups | Where |
|-|-|
| A stretch that its form accepts is entered. No kerb gains or loses a restriction or a survey, apart from where that stretch is or was. | `StretchDraft.apply_to`, `enter` |
| A stretch that's properly filled in is refused just for the two overlaps under "Entries that contradict each other", and never when Replace is ticked, unless another tab has changed it or deleted its street. | `StretchDraft.apply_to`, `enter`, `contradicts` |
| Replace takes from each place just the restrictions that the form lists for it, and the form lists none that isn't there. An edited stretch's old self is neither listed nor kept. | `replace_cuts_what_is_named` |
| Entering "Surveyed, with no sign" leaves no sign on that kerb. If she's editing such an entry, signs may stay on the kerb that it already covered. | `StretchDraft.entry`, `enter` |
| Where overlapping bays have a kind of user in common, no new or edited stretch takes that away. Nor does a finished job, if it was so in both the orders and the signs. | `enter`, `work_keeps_a_user` |
| Saving a street's details leaves its stretches and decisions alone. It takes each detail that she changed, and never puts back one that another tab has changed meanwhile. | `StreetDraft.apply_to` |
| Deleting a street removes it, unless it's the last, and removes no other. | `Casebook.remove` |
| A backup's street counts as flawed just when it has no name, a restriction with no days, an order with no restriction, or a difference that's decided twice. A flawed street can't be added, and the forms can't give a street a flaw. | `flaw_in`, `Casebook.adopt`, `StretchDraft.apply_to`, `StreetDraft.apply_to` |
| Adding a street from a backup replaces none. | `Casebook.adopt` |

### What's only tested

These have tests, and no proof:

- All other wording, including the numbers in a street's entry. The times on cards and signs are read
  back from their text on generated streets. The rest has examples, as does wording stretches that meet
  as one.
- That each view and button gives its rule the right street, side and difference.
- All that the page draws. The page tests read its figures, lists and boxes. The scripts in test/ read
  the pixels of the verdict strip and the chart, in light mode at one device pixel to the CSS pixel: on
  examples, on generated streets in windows of many widths, and with the pin and time line on a mark.
- The summary's lengths of kerb, the team and order of each job, and the CSV.
- That changing the tolerance changes no job or remedy's effect, and the counts that the work lists
  say they leave out.
- That the list of streets follows every change and saves nothing, and that its "decided" is also the
  number of that street's decisions. Its speed with 100 streets was only timed by hand.
- That marking one job done withdraws no other, and that entering a stretch keeps the decisions that
  it doesn't affect.
- What a stretch does to its own kerb: that other restrictions there stay unless Replace is ticked,
  and that an edit without Replace removes the old version.
- The order of the restrictions that Replace would cut, and that Save stays close under a long list.
- Deleting a stretch, and that a street's form keeps the details that she left alone.
- How a form reads what was typed, and that it finds no mistake in fields that are valid.
- Which distances and times a refusal gives, and that the warning never promises what Save refuses.
- That a refusal saves nothing, and that streets with contradictions still open.
- Saving, undo, several tabs, storage that's full or unreadable, and a backup's round trip.
- The example on Tanner’s Grove, which app.tests follows step by step.

The generated streets come from rules/generators.tests. Most have ends at any 0.1 m, times at any minute,
and any of the six kinds of user. Their verdicts, counts, card times and refusals are also compared with
a slow model, in rules/model.tests. So is what's within tolerance, on streets whose ends are all measured
a little out, and so is how each street stands in the list. So are a remedy's words, on streets where it
often leaves the totals the same.

### What's checked at run time

Whenever a backup or the saved streets are read, the page checks that distances, times and tolerances
are in range, that each stretch ends after it starts and lies within its street, and that there's at
least one street. If a check fails, none of that file is used.

## Stet's parts

The page uses the starter's look, data_table, undo, uploads, icons, dialog, toasts, tabs, menus,
tooltips and shortcuts. It leaves out three that might have fitted:

- extra/zoomable scales a picture both ways and pans it by dragging. A long street needs only more
  width, and a drag here enters a stretch, so the drawing scrolls sideways.
- combobox's MultiSelect keeps its options in a list that has to be opened. Six kinds of user and
  seven days are quicker as checkboxes.
- range_slider can't have its end before its start, which overnight hours need.
