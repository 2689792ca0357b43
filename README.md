# Parking Signs Against Orders

A page for a London permit desk. It compares a street's written parking orders with its surveyed
signs, along the kerb and through the week, and finds each place and period where they differ. It
has no server, and keeps its streets in your browser. It's written in Stet, whose pages are
experimental, and it has been tried only in Chromium.

    stet run --watch    # serves the page, and needs Node 22.15 or later
    stet prove          # proves the claims
    stet test           # runs the tests

## Using it

It opens on a made-up street. **New street** starts your own.

1. Enter stretches under **Orders** and **Sign survey**, or drag along either kerb.
2. Move the slider, or play the week. The chart under the kerbs shows the whole week at once. To
   answer a complaint, click the chart, or type a distance and choose a time.
3. Under **Differences**, choose **Change the sign** or **Amend the order**. Each says what it would
   do to resident spaces, and a second press takes the choice back.
4. Print or download the **Work lists**, and mark each job done. **Resident spaces** has the counts
   before and after the work, bay by bay.

Undo and Redo are at the top. **Download a backup** takes your streets to another browser.

## Where the brief is silent

The first four are the ones that a borough might want decided differently.

- **Overlaps.** Where two restrictions are in force together, a driver has to satisfy both. So a
  shared bay is one stretch with several users. The form warns of an overlap, and offers to replace
  what's there.
- **An unbroken bay** has the same users and hours all week. A car can't stand across two bays whose
  users or hours differ, even while residents may use both.
- **A resident space** is in a bay that's kept for residents, alone or with others, for some of the
  week. Unrestricted kerb isn't counted. A car takes 5 m, which each street can set from 2 to 10 m.
- **A decision** covers one length of kerb for the whole week, as a sign does. The difference is
  still reported until the work is marked done. If an edit changes the difference, its decision is
  withdrawn, and the page says so.
- Kerb with no order is unrestricted. Kerb with no survey entry is unsurveyed, so bare kerb has to be
  entered as "Surveyed, with no sign". The count on the street leaves unsurveyed kerb out.
- A restriction's days are those on which its hours begin. Hours that end at the time they start
  last for 24 hours. Bank holidays, clock changes and maximum stays aren't modelled.
- A street is one side of a road, from 1 m to 2 km long, measured to 0.1 m.
- Opening a backup adds its streets, and never replaces one. Undo goes back 100 changes, and is
  cleared by a reload or by a change in another tab. The last street can't be deleted.

## The rules, and how they're checked

The rules are in site/src/rules. `Street.reading_at` says what the orders and the signs mean at one
place and minute, and the comparison is proved against that. These are **proved** for every street:

| Rule | Where |
|-|-|
| Hours last their full length, past midnight into the next day, and from Sunday into Monday. | `Hours.has` |
| A driver may park just when every restriction in force lets them. | `access_at`, `restrictions_at` |
| The comparison covers every place and minute, and is right about each. | `compare` |
| Kerb agrees just when it has been surveyed and its signs match its orders all week. So unsurveyed kerb never agrees. | `verdicts_are_true` |
| The gaps listed for survey are just the kerb that has no survey entry. | `unsurveyed` |
| Two adjoining stretches with the same restriction give the same comparison as one long stretch in their place. | `halves_say_the_same`, `ignores_joins` |
| A bay is unbroken, overlaps no other, and holds all the whole cars that fit and no part of one. | `find_bays`, `bays_are_true` |
| Doing a job gives both sides the same restrictions along its kerb, and changes no other kerb. | `carry_out` |

These are **only tested**:

- Adding bays up into resident spaces and space-hours, and each remedy's effect on them. Both are
  compared with slower counts on generated streets.
- That the order in which stretches are entered, or users ticked, makes no difference.
- That the decided work settles just the decided differences, and when a decision is withdrawn.
- Grouping a difference's times, all wording, the work lists, the forms, saving, undo and backups.
- All that the page draws. Page tests read back its figures, lists and drawings.

## Stet's parts

The page uses the starter's look, data_table, undo, uploads, icons, dialog, toasts, tabs, menus,
tooltips and shortcuts. It leaves out three that might have fitted:

- extra/zoomable scales a picture both ways and pans it by dragging. A long street needs only more
  width, and a drag here enters a stretch, so the drawing scrolls sideways.
- combobox's MultiSelect keeps its options in a list that has to be opened. Six kinds of user and
  seven days are quicker as checkboxes.
- range_slider can't have its end before its start, which overnight hours need.
