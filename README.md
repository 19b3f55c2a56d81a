# Avocado Picking Clearance Board

A board for a packhouse's field officer. It clears orchards for picking from the weights of fruit
before and after drying, says when an immature orchard is worth sampling again, and plans each week's
picking to fit the packhouse. It runs in the browser with no server, and opens offline after a first
visit.

It's written in Stet, whose pages are experimental. It has been tried only in Chromium.

## Using it

A first visit shows a made-up packhouse. **Start my own board** empties it.

1. Add a **buyer** with their three limits: the average dry matter, the least for any one fruit, and
   the number of fruit in a sample. Then add an **orchard**.
2. **Weigh a sample.** Type the fresh weights, and come back for the dried ones, since the sheet is
   kept as you type. Both columns can be pasted from a spreadsheet.
3. If it passes, **clear** the orchard by its button or by dragging its card. Print a picking slip,
   **record each load** on its screen, and then mark it as picked. If it doesn't pass, that screen
   shows its trend and next visit.
4. **Sampling** is the calendar of visits. **Supply** has the capacity, the plan for the next eight
   weeks, and this week's picking list. An orchard that can't wait its turn can be marked **Pick
   first**. **Records** has backups, and spreadsheets of every fruit and every load. The board is kept
   only in this browser.

With Node 22.15 or later:

    stet run --watch    # serves it at http://127.0.0.1:8080
    stet prove          # proves the claims
    stet test --scripts # runs the tests, some of them in Chromium
    stet release        # writes the site to site/dist

Serve site/dist at the top of a site, from a host that answers unknown paths with index.html. Take a
backup before going back to a release that has no keeping.stet, since it won't find the board. Take
one too before going back to a release that has no struck.stet, load.stet or pick_first.stet, and
reload any tab that still runs one. When it saves, it drops what it doesn't know of: the struck-out
samples, the loads and the capacity, or the marks. A release that has no subject.stet can't read a
board or a backup at all, once an orchard has a sample from after its clearance.

## The rules

**Clearing**

- An orchard is cleared only by its latest sample, which needs enough fruit and has to meet both
  limits. A forecast never clears one. The officer does, once a sample has passed. Enough fruit means
  on that one day, and a buyer can ask for as few as one.
- A sample is **too old** once more than 56 days have passed since its day. If that's the latest of
  an orchard that isn't cleared or picked, it can't be cleared, and says "Sample too old" in place of
  a pass or a forecast.
- Clearing an orchard asks first if its sheet has any weight typed. The sheet is kept either way.
- While a cleared, unpicked orchard's sheet has any weight typed, its screen, its slip and its line on
  the picking list say "A sample is being dried, and may fail", on paper too. Marking it as picked asks
  first, and keeps the sheet. Its clearance, loads and place in the plan are unchanged.
- A sample is one orchard's fruit from one day, and is never pooled with another. An orchard has one
  sample to a day, which can be corrected, and none can be dated after today.
- A dried weight above the fresh weight is rejected. A sheet with such a row, or a half-filled one,
  can't be saved, so the weakest fruit can't be left out by accident.
- The average is the exact mean of each fruit's own share. Figures are shown rounded down to 0.1%,
  so 22.99% shows as 22.9% and fails a limit of 23%.
- A clearance keeps the day that the officer gave it for as long as it lasts. The slip has that day, and
  the latest sample's. One that an earlier release moved keeps the day that it was saved with.
- A clearance is withdrawn, with a notice, if a later sample, a correction or a change of limits or
  buyer means that the latest sample no longer passes. It's also withdrawn if saving, correcting or
  removing a sample changes the latest, and that's then too old, or leaves no sample from the
  clearance's day or earlier. Otherwise it stays until the officer withdraws it, however much time
  passes. A picked orchard keeps its samples and the limits that it was picked under.
- No sample or clearance is dated after its orchard's picking, and none of the three is after today. A
  sample may come after the clearance. A saved or restored orchard that breaks this is **set aside**,
  with a notice. It's on no screen but Records and isn't in the spreadsheet, but it stays in storage
  and in backups, since the device's clock may be what's wrong. It comes back when the clock catches
  up, or the officer removes the wrong entries. That takes back a picking that's before a sample.
- While the device's year is outside 2001 to 2998, the page only says so, and offers a backup.
- A fruit that shows under 10% or over 40% is allowed but pointed out. Clearing on one asks first,
  and so does saving, correcting or removing a sample if that would rest a clearance on one.
- Weights are from 0.01 to 5,000 g, with two decimals, and a sample has up to 100 fruit. The sheet shows
  each in full, with its fruit's share, on a screen that's 320 px wide or more.

**Typing figures**

- Loads, crops, the capacity and a buyer's two percentages take a point or a comma for the decimal mark,
  whatever the device's language. One digit may follow it, or two if the second is 0.
- More is refused, never rounded, and so is a thousands separator. So the largest load is typed 100000.

**Struck-out samples**

- A sample that's removed, even as misdated, stays on its orchard's screen, struck out. So does each
  earlier version of one that's corrected. Each has its day, its figures, and how and when it changed.
- They count for nothing, and don't take up their day. A correction that changes nothing leaves no
  record, and Undo takes back the record with the change.
- Backups keep them, and the picking slip says how many there are. The spreadsheet lists their fruit
  after the orchard's other fruit, with "removed" or "corrected" in its last column.

**Forecasting**

- The trend is a least-squares line through the averages of the full-size samples, going back eight
  weeks from the latest. Without two that are a week apart, 0.5 points a week is assumed.
- An orchard is forecast ready when its latest average and weakest fruit, rising at that rate, have
  both reached their limits. Under 0.1 points a week, there's no forecast.
- It's due again on that day, but 3 to 28 days after its sample. That's 14 days at most if the rate
  is assumed, 14 if there's no forecast, and the next day if it only lacked fruit. The officer can
  book another day. Saving a new latest sample uses that booking up, even if it's for a later day.
- Once a pass is too old, a visit is suggested for the 57th day after it. A sample that failed keeps
  the visit that it had. Either way, Supply lists the crop under "No forecast".
- While an orchard's sheet has any weight typed, a visit for today or earlier counts as made. It isn't
  called due or overdue, and isn't on the calendar. A later visit stays. Sampling lists every unpicked
  orchard with such a sheet under "Being dried", and none as waiting for a first visit.
- An orchard's **first possible week** is the first in which it could be both ready and sampled.

The owner has accepted the assumed rate and the waits, but neither they nor the example's limits have
been checked against field data. The page can't tell if fruit from another day or orchard is typed on
the wrong sheet.

**Loads**

- An orchard that's cleared and not picked can be given a load of 0.1 to 100,000 t, on a day from its
  clearance to today. Several may share a day, and one may exceed the crop, the plan or the capacity.
- An orchard's tonnes **left** are its crop less its loads, never below zero, and none once it's marked
  as picked. Supply and "Cleared to pick" count what's left. The board's columns add up whole crops.
- Marking an orchard as picked records no load, so it asks first if there's a capacity and the orchard
  has no loads.
- A load rests on the latest sample from its own day or earlier, however old. It's refused if that
  sample doesn't pass the buyer's current limits.
- A load keeps the buyer's name and limits, and that sample's day, average and weakest fruit, as they
  were when it was recorded. No change to samples, buyers or clearances alters or loses it.
- A load can be removed until its orchard is picked, and leaves no record. A next crop starts with none.
- A load sets its orchard aside only if it's dated after today. "Remove wrong entries" then removes it,
  even from a picked orchard. While an orchard is set aside, none of its loads is in Supply or the
  loads' spreadsheet.

**The plan**

- The weekly **capacity** is from 0.1 to 100,000 t, or empty for no limit. A week's **room** is the
  capacity less the loads dated in it, picked orchards' included, and never below zero.
- The eight weeks are filled in order. Each takes as much as fits from the orchards whose first
  possible week has come: the cleared ones by oldest clearance, then those that have passed by oldest
  latest sample, and then the forecasts by earliest possible day, counting a past day as today. Ties go
  to the orchard that was added first. A "Pick first" mark changes that order, as below.
- Fruit that isn't cleared never takes room from cleared fruit, even if it's marked.
- An orchard that doesn't fit is split, and the rest takes its turn next week. What's still waiting
  after the eighth is under "No room in eight weeks". An orchard with nothing left is in no week or list.
- This week's loads show as "Picked", and count in its total. Supply says by how much they exceed the
  capacity, counting every buyer's.
- Choosing a buyer shows their part of the same plan, and the loads that were recorded for them, even
  if the orchard has since been sold to another.
- The chart draws a week's small orchards as one block for each colour, and "Orchards by week" names
  them all. A capacity that's over three times the fullest week is given in the key, and not drawn.
- The **picking list** has the cleared fruit that's planned for this week, in the plan's order. It's for
  the whole packhouse, whichever buyer is chosen.

**Pick first**

- Any orchard that isn't picked can be marked **Pick first**, and any number at once. The mark is put
  on and taken off under **More** on the orchard's screen.
- A week's room goes to marked cleared fruit, then other cleared fruit, then marked fruit that isn't
  cleared, and then the rest. Within each, the order is the plan's usual one. With no orchard marked,
  the plan is just as it would be without marks. A marked orchard that isn't cleared says on its screen
  that cleared fruit goes first.
- A mark changes no orchard's stage, forecast, visit or tonnes left. It doesn't bring a first possible
  week forward, or give a week to an orchard that has no forecast.
- A marked orchard says "Pick first" on its card and its screen, and beside its name in "Orchards by
  week" and the picking list. Both list a week's marked orchards before its others.
- The mark lasts through loads, and changes to samples, buyers and clearances. It goes when it's taken
  off, or the orchard is marked as picked. "Mark as not picked" doesn't bring it back, and a next crop
  starts without it. The example has none.

**Keeping work**

- Undo, backups and Restore cover loads, the capacity and marks. A board from before them has none.
- Removing an orchard asks first if it has any loads or samples, struck out or not. They go with it.
- Backups leave out unfinished sheets, and Records says so.
- Undoing a new sample puts its weights back on the sheet. It's refused if the board has changed
  since, or if another sheet has been started for that orchard.
- A form isn't saved if the buyer, details or sample that it edits has changed since it was opened.
  If another tab removes that, or gives the sample another day, the form goes too.
- Accepting a question about an orchard does nothing, and says why, if the orchard, its buyer's limits
  or its sheet is no longer as it was when the question appeared. Trying again asks afresh. Other
  orchards don't matter, and nor does the buyer's name. The questions before Restore and emptying the
  board aren't about one orchard, and aren't checked.
- The board and the sheets outlast a killed browser. One that an earlier release saved, and that
  fills over half of the browser's 5 MB, can't be moved to that storage and may lose its last minute.
- A saved board that can't be read can be downloaded, from Records once it has been saved over.

## What's proved

These rules are proved of the code in site/src/rules, for every input. They share four gaps:

- **The screens are only tested.** That's how they read what's typed, what they give the rules, such as
  today's date, and what they draw or ask. So a form can refuse an entry that the rules would accept.
- **Undo, Restore and emptying the board replace the whole board,** and the rules about changes don't
  cover them. The first rule under Clearing still holds afterward.
- **A rule says nothing if the code crashes.** Only changing an orchard and turning a sheet into a
  sample are proved not to, short of running out of stack.
- **Real fruit may not follow the forecast.**

**Clearing**

- A cleared or picked orchard's latest sample has enough fruit, and meets both limits on its
  unrounded weights. Until it's picked, those are its buyer's current limits. A saved board or a backup
  is checked for this as it's read.
- An orchard becomes cleared only when the officer clears it. That's never refused if it isn't picked,
  and its latest sample passes and is from 0 to 56 days old. Only a cleared orchard can be picked.
- A sample that's more than 56 days old never clears an orchard, or takes over its clearance. But a
  clearance doesn't expire, and "Mark as not picked" keeps it, however old.
- A clearance is lost only if the latest sample no longer passes, a sample that's too old becomes the
  latest, no sample from its day or earlier is left, or the officer withdraws it or removes it as
  misdated. The notice is given the names of just the orchards that lost theirs.
- A clearance is dated the day that the officer gives it, and no change to samples, buyers or anything
  else moves it. It always has a sample from that day or earlier.
- The board finds an unusual fruit whenever a clearance comes to rest on a sample that has one, and
  at no other time. That the officer is then asked is only tested.

**Samples and other changes**

- An orchard's samples are in order, one to a day. Saving or removing one changes no other sample, and
  no other orchard. Samples otherwise go only with their orchard, or by "Remove wrong entries".
- Just the samples that are removed or really changed are struck out, each as it was, with the reason
  and the day. Those records never change while the orchard is on the board.
- Struck-out samples count for nothing, but only part of that is proved. The records play no part in
  an orchard's stage, trend, forecast, visit or first possible week, in setting it aside, or in what a
  later change may do. But what a sample did before it was struck out isn't undone: it may have
  withdrawn a clearance, or used up a booking.
- A picked orchard keeps its samples, struck-out samples, loads, limits and days until its picking is
  taken back. The exception is that "Remove wrong entries" takes a load from after today.
- A change to an orchard that's refused changes nothing. It's refused only for a fixed list of reasons,
  which is `is_allowed` in board.stet.
- An edit of a buyer, an orchard's details or a sample is refused if the version that it replaces has
  since changed. That a form remembers the version that it opened is only tested.
- No change dates a sample, a clearance, a load or a picking after today, or a picking before a sample
  or its clearance. Just the orchards that have such a day are set aside. That the screens leave them
  out is only tested.

**Loads**

- A load is accepted just when its orchard is cleared and not picked, its day is from the clearance to
  today, and the latest sample from that day or earlier passes the buyer's current limits. It keeps the
  buyer, those limits and that sample's figures.
- A load never changes. It goes only if it or its orchard is removed, or by "Remove wrong entries" if
  it's from after today. A new orchard has none.
- What's left is the crop less the loads, never below zero, and nothing once the orchard is picked.

**Weighing**

- A pair of weights makes a fruit just when the dried one isn't above the fresh one. A fruit's share
  and a sample's average are the exact figures rounded down, and the weakest is the lowest share.
- A sheet's sample has the sheet's day, and one fruit for each row with anything typed in it. A sheet
  that has a day and 1 to 100 such rows, all finished, always gives a sample. Typing in a field changes
  no other. Reading the typed text as weights is only tested.

**Forecasting**

- The rate is the trend that's described under "The rules", rounded down to 0.01 points a week, or else
  the assumed one. Fruit that has never gained is never measured as rising.
- The forecast day is the first on which both limits are met at that rate. Under 0.1 points a week,
  there's none. The trend and the forecast both start from the rounded figures that are shown.
- An orchard counts as "Sample too old" just when it isn't cleared or picked, and its latest sample is
  more than 56 days old. It then has no pass, no forecast and no week in the plan.
- A sampled orchard that hasn't passed, or whose pass is too old, always has a suggested visit, on the
  day that the rules give. A booking takes its place if it's after every sample. Only saving a new
  latest sample uses a booking up.
- The list of visits has each once, soonest first. It leaves out a visit just when that's for today or
  earlier, and the orchard's sheet has a weight typed.

**The plan**

The plan doesn't see orchards that are set aside, so their loads take no room and the week can be
overfilled. For the other orchards:

- No week is planned beyond its room, and this week's "Picked" has just the loads that are dated in it.
- Every tonne that an orchard has left is counted exactly once: in the weeks and "No room", or as more
  than eight weeks off, or as having no forecast. An orchard with nothing left is in none of them.
- No fruit is planned before its first possible week, and each week's room is given out in the order
  that the rules give. Fruit waits past a week only if that's full of fruit whose turn came first.
- Cleared fruit never waits while fruit that isn't cleared gets room.
- The picking list has just this week's fruit from orchards that are cleared and not picked.

That ties go to the orchard that was added first is only tested. So are a buyer's part of the plan,
and the totals and the excess that Supply shows.

**Pick first**

- Marking an orchard is refused just when it's picked or has been removed. No picked orchard has a
  mark, and nor has a new one. A mark stays until the officer takes it off, or marks the orchard as
  picked.
- Putting a mark on or taking it off changes nothing else about any orchard. Marked or not, it has the
  same stage, forecast, visit, first possible day and tonnes left.
- Marked fruit that could be picked in a week never waits while unmarked fruit gets room there. The
  exception is that cleared fruit goes ahead of marked fruit that isn't cleared.
- Two orchards that are both marked, or both not, take their turns in the usual order. So with no
  marks, the whole plan is in the usual order.

That "Orchards by week" lists the marked ones first is only tested.

## What's checked as it runs

The ranges of weights, tonnes, shares, limits and days, and the order of a saved orchard's samples and its
right to a clearance or a mark, are checked as a board is read. A board that fails is reported, and
not used. A saved load's figures aren't checked against its limits, or against any sample.

## What's only tested

- Pasting, the spreadsheets, the order of a column's cards, and that a board reads back from its JSON
  as it was saved, with its struck-out samples, loads, capacity and marks.
- That the officer is asked before clearing or picking an orchard that has a sheet, marking one with no
  loads as picked, or removing one with samples.
- That pickers are warned of a sample that's being dried.
- Reading typed figures. figures.tests lists the fields, and tries each in two languages.
- That forecasting doesn't panic, on generated seasons and on the most distant forecast there can be.
  Those seasons, and generated plans, are also compared with plain models of the rules.
- Everything on the screens. Page tests read back the figures, lists and charts against answers that
  were worked out by hand. They also cover dragging, pasting, Undo, backups, two tabs at once, full
  or damaged storage, a wrong clock, midnight, 300 orchards and a phone's width. changes.tests lists
  the ways of changing a board in use, and tries Undo and a double click on each. Add new ones there.
- That a yes does nothing once its orchard has changed. questions.tests lists the questions, and has
  another tab change things behind each. Add new ones there. A claim in app.stet keeps any of them from
  calling `dialog.confirm` without that check.
- Opening offline. test/offline.mjs visits the built site once, stops the server, restarts Chromium,
  opens every screen and clears an orchard. Picking up a new release has only been tried by hand.
- Outlasting a killed browser, by test/killed.mjs.

If two tabs save within a few milliseconds of each other, the browser may lose one change. A clock
that's fast can't be noticed until it's put right.

## Known limits

Reviews found these, and the owner hasn't yet decided on them.

- "Mark as not picked" asks nothing, however old the sample, so last year's orchard can take the whole
  picking list.
- Once a failing sample has withdrawn a clearance, a load that was really picked before it can't be
  recorded, and its room is given out again.
- A backdated load may rest on an old or unusual sample with no question.
- A set-aside orchard's loads take no room, so a week can be overfilled with no warning on the list.
- Removing a load asks nothing and leaves no trace. On a device that's a day slow, "Remove wrong
  entries" deletes that day's real loads.
- Nothing is asked about a load that's far above the crop, or about marking an orchard as picked when
  only some of its loads are recorded.
- A saved load isn't checked against its limits or any sample, so an edited backup can bring in one
  that was never cleared.
- A failing sample that's given too early a day leaves the clearance, and nothing says that it isn't
  the latest.
- A forgotten sheet stops its orchard from ever being due, and outlasts Restore and "Empty the board".
- On a phone, a swipe can drag a card back and withdraw its clearance, with Undo but no question.
- A correction isn't kept as it's typed, so fruit that's added to a saved sample can't wait there to dry.
- Messages give the range of tonnes as "0.1 to 100,000", though the largest has to be typed 100000.

## The code

In site/src, rules/ has the rules, with no state or views. state.stet and drafts.stet keep the board
and the unfinished sheets, in the storage that keeping.stet chooses. screens/ has the screens, and
parts/ has what they share.

The page uses Stet's look, icons, dialogs, toasts, menus, tooltips, uploads, sortable board and data
table. It leaves these:

- data_table's grid, for the weighing sheet. That keeps an edit only on Enter or Tab, where the sheet
  needs plain fields that save each key and explain a half-finished row. Pasting does use its reader.
- The combobox, since a packhouse has few enough buyers and varieties for the browser's own lists.
- Tabs, since each screen has an address of its own.
- `dialog.confirm`, when restoring a backup. It declines by itself after a `FileButton` is used, so
  that question is an `AlertDialog`.

Stet has no part for charts here, so those are drawn in SVG and CSS.
