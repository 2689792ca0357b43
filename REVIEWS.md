# Reviews

The owner has answered both reviews below. The bug is fixed, as are the first review's points 1 and 4,
and the second's 1 and 2. The other points are settled, and those things stay as they are.

## 2027-01-08, at 5a51515

One bug, in the drawing. No wrong card, count or job was found, and no lost data.

### What was tried

All of it was in Chromium, on the running page.

- 150 random streets, against a model written apart from the project's. List entries, cards, lengths,
  spaces and remedies' effects all matched: as opened, once decided, and after each job was done.
  The list was the same after a reload, and after a backup was taken to another browser.
- A 2 km street with 200 jobs, whose printout and CSV have every job. A 1 m street. 100 streets,
  where a remedy takes about 45 ms.
- Double clicks on Mark done, Delete, Save and the folded list's remedies. Enter held down, Ctrl+Z
  inside a form, times typed a key at a time, and dragging on a scrolled kerb.
- Two tabs that edit, delete and undo. A frozen tab, full storage, and saved text that's cut short.
- Backups that are empty, cut short, opened twice or start with a byte-order mark. Odd distances, and
  names with formulas, quotes, markup, right-to-left text or 200 letters. Screens 320 and 390 px wide.

### Bug: a short difference can be drawn as agreeing

**Input.** In a window 1366 × 900, at one device pixel to the CSS pixel, add a street 200 m long with
a tolerance of 0. Keep the form's own bay, which is Residents, Mon–Fri 08:30–18:30.

- Orders: that bay on 10–200 m.
- Sign survey: "Surveyed, with no sign" on 0–10.1 m, and that bay on 10.1–200 m.

**The right answer.** The verdict strip and the chart show red at 10 m. SPEC.md has the page find each
place that differs, and the page says "The chart is red where and when the signs differ". This
difference costs a resident space: 38 in the orders, and 37 on the street.

**What it did.** The strip and the chart are green from end to end, with no red pixel. The card for
10–10.1 m, the summary, the list and a complaint typed at 10 m are all right.

It depends on where the difference falls. One at 20–20.1 m is drawn. On a 400 m street with one every
10 m, 14 of the first 24 aren't. If they're 0.2 m long, those at 100 m and 200 m are still missing. At
0.3 m, all 24 are drawn.

A gap in the survey goes the same way. With that bay ordered on 0–200 m, and signed on 0–10 m and
10.1–200 m, the strip and the chart are all green, though SPEC.md says that unsurveyed kerb is never
reported as agreeing. The signs' kerb, the summary and the work lists do show that gap.

### For the owner to decide

README.md allows each of these. Each was tried, and could hurt a user.

1. **"Within tolerance" hides a gap in the survey.** The ticket's Elm Road, at a tolerance of 0.3 and
   lengthened to 400 m, is listed as "within tolerance" with 360 m unsurveyed. She may never open it.
2. **"Within tolerance" hides a lost space too.** Elm Road at 0.3 has 4 spaces ordered and 3 on the
   street. The summary and Resident spaces show that, but the list and the work lists don't.
3. **Contradictions in older data read "signs agree".** That's so for a backup with Residents and Pay
   by phone ordered on the same kerb and hours, and signed "No waiting" for those hours. It's also so
   for a sign that matches its order, with a no-sign entry on the same kerb. Nothing warns her.
4. **Replace takes more than she may expect.** On Tanner’s Grove, edit the Loading sign at 58–70 m and
   tick Replace. The night ban goes too. The form says only "This shares kerb with 58–70 m", which are
   that sign's own distances, and never names the ban.
5. **"Undo brings it back" can stop being true.** Delete a street, and then choose any remedy in
   another tab. Undo is disabled while that message still shows, and only a backup has the street.
6. **Carrying on with a survey withdraws a job.** Decide a wrong sign on 0–20 m, and then survey the
   same sign on 20–40 m. The job leaves the work list, with only a passing message that names no kerb.
7. **A ban at other hours costs a daytime space.** A 10 m bay with a Sunday-night ban on its first 3 m
   has 1 space on Monday at 10:00, when two cars could park.
8. **One bad value keeps out a whole backup.** With one street's tolerance at 1.1 m, she's told that
   the file "isn’t a backup from this page", and not which street or value is wrong.
9. **After storage has been full, two tabs can drift apart.** If the other tab saves first, this one
   goes on taking changes that it can't save. It does warn her, and its backup has its own work, but
   not the other tab's. She then has two versions of the street to merge by hand.

## 2027-01-08, a second review, at 7f1e3f8

No new bug was found. The bug above is still there: its first example has no red pixel. That example
is drawn at two device pixels to the CSS pixel.

### What was tried

It looked where the review above didn't. All of it was in Chromium, on the built page. Touch and
phones were emulated, so no real phone was tried.

- About 1,500 random steps through the forms and buttons, on two streets, against a model written apart
  from the project's: add, edit, Replace, refusals, delete, decide, Mark done, street details, Undo and
  Redo, in sorted tables too. After each, the saved stretches, the list, spaces, both kerbs, the verdicts
  and a complaint at a random minute matched, also with "Show after the work". So did a second tab.
- The browser killed 0.3 s and 1 s after a save. Back to the page after another tab's save, with and
  without the browser's page cache. Undo after a missed save and a backup. One stretch edited in two
  tabs. Storage that's blocked altogether. No saved work was lost.
- Double taps on Mark done and Delete, swipes, drags that end off the kerb, a form on a screen 320 px
  high, Ctrl+Z in the complaint box and with nothing focused, and distances such as 1e999.
- The chart's pixels along the week, up to Sunday's last quarter of an hour. Dark mode, high contrast,
  and printouts of 40 orders and of the work lists from dark mode.
- A 2 km street with 400 orders, 400 signs and 399 differences within tolerance. It opens in 1.3 s, and
  its form answers in 0.2 s.

### For the owner to decide

Each was seen, and could hurt a user, but could fairly have been meant.

1. **"No change to resident spaces" can hide a real loss.** Order Residents, Mon–Fri 08:30–18:30, on
   0–40 m, and sign it Mon–Fri 20:00–06:00. "Amend the order" says "No change to resident spaces in the
   orders", though residents would lose all 8 spaces by day. It says the same if the sign has the
   order's hours but adds Pay by phone. The card does give both sides' users and hours.
2. **The chart's time line can cover a whole difference.** Order Residents, Mon–Fri 10:00–12:00, on
   0–40 m, and sign it Mon–Sat. The chart has a red band on Saturday. Press Show on the card, and the
   blue line lies on that band, so the chart has no red at all. With the sign Tue–Fri, the page opens
   that way. The verdict strip is red meanwhile.
3. **Restored streets can't be told apart.** With Elm in the browser, open two backups that have other
   versions of it. Both are named "Elm (from backup)", with no date. One backup with three streets
   named "High Street" and no side has two of them renamed like that, even in a fresh browser.
   README.md doesn't mention the renaming.
4. **Show can answer "Agrees" for a card.** Decide a difference, turn on "Show after the work", and press
   Show on its card. The complaint check reads "Agrees", with the signs as they will be. Only the notice
   under it says that this isn't the street today.
5. **The chart is blank in high contrast** (forced colours), and the verdict strip has only its words
   and numbers. The page still says "The chart is red where and when the signs differ".
6. **A finger can't drag out a stretch,** even on a tablet 1024 px wide, where the kerb doesn't scroll.
   Nothing happens, though the page says to "drag along a kerb". "Add a stretch" works.
