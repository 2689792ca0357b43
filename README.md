# Parking Signs Against Orders

A page for a London permit desk. It compares a street's written parking orders with its surveyed
signs, along the kerb and through the week, and finds each place and period where they differ. It
has no server, and keeps its streets in your browser. It's written in Stet, whose pages are
experimental, and it has been tried only in Chromium.

    stet run --watch    # serves the page, and needs Node 22.15 or later
    stet prove          # proves the claims
    stet test           # runs the tests, and with --scripts reads the drawing's pixels too

## Using it

It opens on a made-up street. **New street** starts your own.

1. Enter stretches under **Orders** and **Sign survey**, or drag along either kerb.
2. Move the slider, or play the week. The chart under the kerbs shows the whole week at once. To
   answer a complaint, click the chart, or type a distance and choose a time.
3. Under **Differences**, choose **Change the sign** or **Amend the order**. Each says what it would
   do to resident spaces, and a second press takes the choice back. If there are many slivers, set a
   measuring tolerance under **Edit street details**.
4. Print or download the **Work lists**, and mark each job done. **Resident spaces** has the counts
   before and after the work, bay by bay.

Undo and Redo are at the top. **Download a backup** takes your streets to another browser.

## The list of streets

Each entry in the list at the top gives a street's name and side, and then how it stands. The first
row that fits applies.

| The street has | Its entry ends |
|-|-|
| cards | "— 2 differences", or "— 2 differences, 1 decided" if she has decided any |
| differences within tolerance | "— within tolerance", or "— within tolerance, not fully surveyed" if there's kerb to survey too |
| kerb that hasn't been surveyed | "— not fully surveyed" |
| none of those | "— signs agree" |

A decided difference counts until its job is marked done. Each street is judged by its own tolerance,
over the whole week, whatever the slider and "Show after the work" say. Entries follow every change at
once, and are cut off at the end where there isn't room. The ending is only in the list, and isn't saved.

## The verdict strip and the chart

In any window, each difference with a card is red in both, and each gap in the survey is hatched in both,
boldly at its ends. However short it is, its mark is at least 6 pixels wide, and red in the chart is at
least 4 high, which is nearly five hours. A click on a mark checks that mark's own kerb.

The time line and the pin are each a pair of blue rails, with what they point to between them. A rail is
too thin to cover a mark.

**The limit.** Two marks can overlap if their kerb is less than 6 pixels apart, which is 1.4 m at most.
There red comes first, then gaps, and then kerb within tolerance. So two short differences can look like
one, and a difference under 3 m long can cover a short gap or a sliver beside it. A longer one gives up a
few pixels to a short gap at its end, so that both show. The cards, the gaps listed under them and the
complaint check are always exact.

## Measuring tolerance

A measuring wheel is never exact, so each street's details have a tolerance, from 0 to 1 m, to the
nearest 0.1 m. It starts at 0, in older backups and saved streets too. A difference is **within
tolerance** just when all of these hold:

- It's no longer than the tolerance.
- Kerb that agrees lies directly on each side of it.
- All week, its orders allow just what the kerb on one side allows, and its signs just what the kerb
  on the other side allows. So it's only an end that has shifted.
- She hasn't decided it.

So a sliver beside another difference, unsurveyed kerb or the street's end stays a card.

"Within tolerance" is a fourth verdict, which is never drawn red, and counts under neither "Agrees"
nor "Differs". A complaint check there gives it at the minutes when the two sides differ, and "Agrees"
at the rest. These differences have no card or number, and don't count as undecided. They're in a
folded list under the cards, and the work lists say how many they leave out. Choosing a remedy in that
list gives one a card and a job, until the choice is taken back. Changing the tolerance never
withdraws a decision.

Resident spaces are still counted from the distances as entered, so a bay that measures a little short
can lose one. The card for spaces on the street says how its count would change, if at all, were the
signs changed on all the differences within tolerance together, and no other work done.

## What a remedy says

A remedy's effect is counted over the street once her other decisions are carried out, and ends "on the
street" or "in the orders". The first row that fits applies, on a card and in the folded list.

| The remedy changes | It says |
|-|-|
| the number of resident spaces | "+1 resident space" |
| their space-hours | "Same spaces, +80 space-hours a week" |
| how many are kept for residents, at some minute | "Same spaces, at other hours" |
| how many are kept for residents alone, at some minute | "Same spaces, shared differently" |
| none of those | "No change to resident spaces" |

## Entries that contradict each other

Unless "Replace what is there" is ticked, the form refuses two kinds of overlap. It saves nothing,
stays open, and gives the distances of what's in the way.

- **No sign, on kerb that has a sign.** When she edits a no-sign entry, kerb that it already covered
  doesn't count. A sign may be entered over no-sign kerb, and then counts.
- **A bay that would have no kind of user in common with the other bays in force,** anywhere on its
  kerb at any minute of its hours. Orders are checked among orders, and signs among signs. "No
  waiting" isn't a bay. The refusal gives a day and time for each bay that it names.

An edited stretch's old self doesn't count against it. Stretches that only touch share no kerb, and
hours that only touch share no minute. Every other overlap with a restriction is accepted, with a
warning.

Replace clears all of the new stretch's kerb, at all hours, and not just what a refusal names. So it
also takes a night ban on a bay that it replaces, or a sign on kerb that an edited no-sign entry
already covered. Wherever the form offers Replace, ticked or not, it names each restriction that
would be cut, in order along the street, with the kerb that it would lose. An edited stretch's old self
isn't named, and stretches that meet and have the same restriction are named as one. A long list scrolls.

Contradictions that were entered before the form refused them aren't looked for. Saved streets and
backups that have them open with the same verdicts and counts as before, so they can still read
"Agrees". Such a bay can be deleted, but an edit of it is refused while it would still clash.

## Where the brief is silent

- **Overlaps.** Where two restrictions are in force together, a driver has to satisfy both. So a
  shared bay is one stretch with several users.
- **An unbroken bay** has the same users and hours all week. A car can't stand across two bays whose
  users or hours differ, even while residents may use both. A restriction at other hours breaks a bay
  all week: a 10 m bay with a Sunday-night ban on its first 3 m counts one space, even on Monday.
- **A resident space** is in a bay that's kept for residents, alone or with others, for some of the
  week. Unrestricted kerb isn't counted. A car takes 5 m, which each street can set from 2 to 10 m.
- **A decision** covers one length of kerb for the whole week, as a sign does. The difference is
  still reported until the work is marked done. If an edit changes the difference, its decision is
  withdrawn, and the page says so. A change of wording that leaves the difference the same, such as a
  bay entered under a yellow line, doesn't withdraw it, and marking the job done records the bay too.
- Kerb with no order is unrestricted. Kerb with no survey entry is unsurveyed, so bare kerb has to be
  entered as "Surveyed, with no sign". The count on the street leaves unsurveyed kerb out.
- A restriction's days are those on which its hours begin. Hours that end at the time they start
  last for 24 hours. Bank holidays, clock changes and maximum stays aren't modelled.
- A street is one side of a road, from 1 m to 2 km long, measured to 0.1 m.
- A card and a job name every restriction along their kerb, and say where one covers only part of
  it. That includes one that another overrules, such as a bay under a yellow line.
- While any difference is undecided, the work lists say how many they leave out: on the page, in the
  printout, and in the CSV's last row.
- "Show after the work" allows the tolerance on the street as it will be. So a sliver that's a card
  only because of a decided difference beside it is drawn there as within tolerance, with no number.
- One value that's out of range keeps out the whole of a backup, or all the saved streets.
- A backup's street is left out, and the page says why, if it has no name, a restriction with no
  days, an order with no restriction, or a difference that's decided twice. Its other streets are
  added. Such a street that's already in the browser still opens. The first of two decisions stands,
  and the other flaws have to be put right by hand before a backup can bring it back.
- Opening a backup adds its streets, and never replaces one. Undo goes back 100 changes, and is
  cleared by a reload or by a change in another tab. The last street can't be deleted.
- A tab that has missed another's save refuses its next change, catches up, and says so. A form stays
  open, to be sent again. If two tabs change the same detail of a street, the later save wins.
- If the browser can't save, the page warns until it can, and asks before it's closed. A backup has the
  unsaved work. If another tab saves meanwhile, this one can't save again until it's reloaded.
- If the saved streets can't be read, their text is offered as a download from then on.
- A backup's street is renamed "(from backup)" if another has its name and side, so several can share
  that name.
- The chart is blank in high contrast.
- A finger can't drag out a stretch.
- With "Show after the work" on, Show answers for the street as it will be.

## The rules, and how they're checked

The rules are in site/src/rules, and their longer proofs are in its proofs/. They're proved against
two plain definitions:

- `Street.reading_at` says who may park at one place and minute, by the orders and by the signs. The
  two **match** when they allow the same drivers, however they're worded.
- parking.stet describes **the walk**: someone goes along the kerb, and parks whole cars nose to tail
  in each unbroken bay. On the street, the walk finds no space on unsurveyed kerb.

### What's proved

These hold for every street. They're about the answers that the rules work out, and stop before those
are drawn, saved or worded, apart from "No change to resident spaces". Most don't rule out that a rule
stops with an error and gives no answer.

| Comparing signs with orders | Where |
|-|-|
| Hours last their full length, past midnight into the next day, and from Sunday into Monday. | `Hours.has` |
| A driver may park just when every restriction in force lets them. | `access_at`, `restrictions_at` |
| The comparison covers every place and minute, and is right about each. | `compare` |
| Kerb agrees just when it has been surveyed and its signs match its orders all week. So unsurveyed kerb never agrees. | `verdicts_are_true` |
| The gaps listed for survey are just the kerb that the survey doesn't cover. | `unsurveyed` |
| Two adjoining stretches with the same restriction give the same comparison, bays and counts as one long stretch. The order of entry changes none of those. | `halves_say_the_same`, `any_order_says_the_same`, both `ignores_joins` |
| A card's times are just the minutes that differ, with what each side allows then. Grouping them by day, or adding them up, neither adds nor loses a minute. | `cards_are_true`, `times_of`, `minutes_differing` |

| Tolerance, and the list of streets | Where |
|-|-|
| A difference is within tolerance just when it meets the four conditions under "Measuring tolerance". At tolerance 0, none is. | `findings_on` |
| A tolerance excuses only a shifted end. What's signed on that kerb is ordered no further away than the tolerance, and the other way round. | `tolerance_hides_no_fault` |
| Raising the tolerance can only turn "Differs" into "Within tolerance". Changing it withdraws no decision, and changes no bay or the cars that it holds. | `raising_adds_no_card` |
| On kerb within tolerance, a complaint reads "Within tolerance" in place of "Differs". No other answer changes. | `complaints_are_true` |
| The list counts the cards, and the decided cards, that she finds on opening a street. With no cards, it says "within tolerance" just when some difference is. | `entries_are_true` |
| The list says "signs agree" just when all the kerb is surveyed and matches its orders all week. With no cards, it says "not fully surveyed" just when there's a gap in the survey. | `agreeing_entries_are_true` |

| Resident spaces | Where |
|-|-|
| A bay is unbroken, overlaps no other, and holds all the whole cars that fit and no part of one. | `find_bays`, `bays_are_true` |
| Resident spaces, the time that they're kept for, and the spaces at the slider's time are what the walk would count. | `counts_are_true` |
| A remedy's effect is the change in the walk's count that it makes, once her other decisions are carried out. | `effects_are_true` |
| A remedy says "No change to resident spaces" just when the walk finds no change at any minute, for residents or for them alone. Other hours and different sharing are told apart as under "What a remedy says". | `effects_are_true`, `words.effect` |
| The spaces gained by changing the signs on several differences together are what the walk would count, with no other work done. | `gains_are_true` |

| Decisions and jobs | Where |
|-|-|
| Marking a job done, or previewing them all, gives both sides the restrictions of the side that she judged right, and changes no other kerb. | `finish`, `after_work` |
| A job's kerb then agrees all week. Work doesn't change which kerb counts as surveyed. | `work_settles_its_kerb` |
| If each difference is decided once, no decision overrules another. | `each_decision_counts` |
| A job's "Now" has just the restrictions that are along its kerb. Its "Should be" has just those that marking it done records. | `jobs_are_true`, `terms_along` |
| The check before a save withdraws a decision just when its difference has changed or gone. An edit can't be saved with such a decision. | `drop_lapsed`, `Casebook.put` |
| Whatever decisions were saved, a street opens with at most one for each of its differences, and with no others. | `with_standing_decisions` |

| Forms and backups | Where |
|-|-|
| A stretch that its form accepts is entered. No kerb gains or loses a restriction or a survey, apart from where that stretch is or was. | `enter` |
| A stretch that's properly filled in is refused just for the two overlaps under "Entries that contradict each other", and never when Replace is ticked. | `enter`, `contradicts` |
| Replace takes from each place just the restrictions that the form lists for it, and the form lists none that isn't there. An edited stretch's old self is neither listed nor kept. | `replace_cuts_what_is_named` |
| Entering "Surveyed, with no sign" leaves no sign on that kerb. If she's editing such an entry, signs may stay on the kerb that it already covered. | `enter` |
| Where overlapping bays have a kind of user in common, no new or edited stretch takes that away. Nor does a finished job, if it was so in both the orders and the signs. | `enter`, `work_keeps_a_user` |
| Saving a street's details leaves its stretches and decisions alone. It takes each detail that she changed, and never puts back one that another tab has changed meanwhile. | `apply_to` |
| Deleting a street removes it, unless it's the last, and removes no other. | `Casebook.remove` |
| A backup's street counts as flawed just when it has no name, a restriction with no days, an order with no restriction, or a difference that's decided twice. A flawed street can't be added, and the forms can't give a street a flaw. | `flaw_in`, `Casebook.adopt`, `enter`, `apply_to` |
| Adding a street from a backup replaces none. | `Casebook.adopt` |

### What's only tested

- All other wording. The times on cards and signs are read back from their text on generated streets. The
  rest has examples, as does wording stretches that meet as one.
- That each view and button gives its rule the right street, side and difference.
- All that the page draws. The page tests read its figures, lists and boxes. The scripts in test/ read
  the pixels of the verdict strip and the chart, in light mode at one device pixel to the CSS pixel: on
  examples, on generated streets in windows of many widths, and with the pin and time line on a mark.
- The summary's lengths of kerb, the team and order of each job, and the CSV.
- That changing the tolerance changes no job or remedy's effect, and the counts that the work lists
  say they leave out.
- That the list of streets follows every change and saves nothing, and that its "decided" is also the
  number of that street's decisions. Its speed with 100 streets was only timed by hand.
- That marking one job done withdraws no other, and that entering a stretch keeps the decisions that
  it doesn't affect.
- What a stretch does to its own kerb: that other restrictions there stay unless Replace is ticked,
  and that an edit without Replace removes the old version.
- The order of the restrictions that Replace would cut, and that Save stays close under a long list.
- Deleting a stretch, and that a street's form keeps the details that she left alone.
- How a form reads what was typed, and that it finds no mistake in fields that are valid.
- Which distances and times a refusal gives, and that the warning never promises what Save refuses.
- That a refusal saves nothing, and that streets with contradictions still open.
- Saving, undo, several tabs, storage that's full or unreadable, and a backup's round trip.

Generated streets have ends at any 0.1 m, times at any minute, and any of the six kinds of user. Their
verdicts, counts, card times and refusals are also compared with a slow model, in rules/model.tests.
So is what's within tolerance, on streets whose ends are all measured a little out, and so is how each
street stands in the list. So are a remedy's words, on streets where it often leaves the totals the same.

### What's checked at run time

Whenever a backup or the saved streets are read, the page checks that distances, times and tolerances
are in range, that each stretch ends after it starts and lies within its street, and that there's at
least one street. If a check fails, none of that file is used.

## Stet's parts

The page uses the starter's look, data_table, undo, uploads, icons, dialog, toasts, tabs, menus,
tooltips and shortcuts. It leaves out three that might have fitted:

- extra/zoomable scales a picture both ways and pans it by dragging. A long street needs only more
  width, and a drag here enters a stretch, so the drawing scrolls sideways.
- combobox's MultiSelect keeps its options in a list that has to be opened. Six kinds of user and
  seven days are quicker as checkboxes.
- range_slider can't have its end before its start, which overnight hours need.
