# Avocado Picking Clearance Board

Avocados that are picked too early never ripen well, so a packhouse's field officer weighs some fruit
before and after drying it. From those weights, this board clears orchards for picking, says when to
sample an immature one again, and plans each week's picking to fit the packhouse. It's a web page with
no server. It keeps its data only in the browser, and opens offline after a first visit.

## Running it

You need Stet, and Node 22.15 or later. Stet's pages are experimental, and this one has been tried
only in Chromium.

    stet run --watch    # serves it at http://127.0.0.1:8080
    stet prove          # proves the claims
    stet test --scripts # runs the tests, some of them in Chromium
    stet release        # writes the site to site/dist

Serve site/dist at the top of a site, from a host that answers unknown paths with index.html.

## Clearing an orchard

A first visit shows a made-up packhouse, where you can try this on any day.

1. On the card for Tetu Highlands, press **Weigh a sample**.
2. Type 20 as the fresh weight of all ten fruit. Type 4.8 as the dried weight of nine of them, and 4.2
   for the tenth.
3. Press **Save sample**. Its average is 23.7% dry matter and its weakest fruit has 21.0%, which meet
   the buyer's limits of 23% and 21%.
4. Press **Clear for picking**.
5. Open **Supply**, and press **Picking list**. It has Maragua River 6.0, Chania Bend 3.5 and Tetu
   Highlands 7.5, with a total of 17.0 t.

For real work, press **Start my own board**, and add a buyer and then an orchard. A sheet is kept as
you type, so you can come back once the fruit has dried, or paste both columns from a spreadsheet.
You can also clear an orchard by dragging its card. Then print its picking slip, record each load on
its screen, and mark it as picked. If it doesn't pass, that screen shows its trend and next visit.
**Sampling** is the calendar of visits, and **Records** has backups and spreadsheets of every fruit and
load.

## The rules

Each rule is either proved for every input, of the code in site/src/rules, or only tested. The proofs
have four gaps:

- The screens are only tested. That covers how they read what's typed, what they give the rules, such
  as today's date, and what they draw or ask. So a form can refuse what the rules would accept.
- Undo, Restore and emptying the board replace the whole board, so the rules about changes don't cover
  them. The first rule below still holds afterward.
- A proof says nothing if the code crashes. Only changing an orchard and turning a sheet into a sample
  are proved not to, short of running out of stack.
- Real fruit may not follow the forecast.

### Clearing

A buyer has three limits: the average dry matter, the least for any one fruit, and the number of fruit,
which may be just one. A sample **passes** if its unrounded weights meet all three. It's **too old**
once more than 56 days have passed since its day.

These are proved:

- A cleared or picked orchard's latest sample passes. Until it's picked, that's by its buyer's current
  limits.
- Only the officer clears an orchard, and a forecast never does. They can do so just when it isn't
  picked, and its latest sample passes and is from 0 to 56 days old. Only a cleared orchard can be picked.
- A clearance keeps the day that the officer gave it, and doesn't expire, even through "Mark as not
  picked".
- It's withdrawn if the latest sample no longer passes, if a change to the samples leaves a different
  latest one that's too old, or if no sample from its day or earlier is left. Otherwise only the officer
  can take it away. The notice is given the names of just the orchards that lost theirs.
- A picked orchard keeps its samples, struck-out samples, loads, limits and days until its picking is
  taken back. Only "Remove wrong entries" makes an exception, for a load from after today.

These are only tested:

- The slip gives the clearance's day and the latest sample's. A clearance whose day an earlier release
  moved keeps the day that it was saved with.
- While a cleared, unpicked orchard's sheet has any weight typed, its screen, its slip and its line on
  the picking list say "A sample is being dried, and may fail", on paper too. Its clearance, loads and
  place in the plan are unchanged.

### Samples

These are proved:

- A sample is one orchard's fruit from one day, and is never pooled with another. An orchard's samples
  are in order, one to a day. Saving, correcting or removing one changes no other sample or orchard.
  Samples otherwise go only with their orchard, or by "Remove wrong entries".
- A pair of weights makes a fruit just when the dried one isn't above the fresh one.
- A sheet makes a sample for its day just when it has a day and 1 to 100 rows with anything typed, all
  finished. Each gives one fruit, so the weakest can't be left out. Typing in one field changes no other.
- The average is the exact mean of each fruit's own share, and the weakest is the lowest share. Both are
  rounded down to 0.1%, as shares are, so 22.99% shows as 22.9% and fails a limit of 23%.
- Just the samples that are removed or really changed are **struck out**, each as it was, with the
  reason and the day. Those never change while the orchard is on the board.
- Struck-out samples count for nothing, but only part of that is proved. They play no part in an
  orchard's stage, trend, forecast, visit or first possible week, in setting it aside, or in what a later
  change may do, so they don't take up their day. But a clearance that one withdrew, or a booking that
  it used up, doesn't come back.

These are only tested:

- What's typed is read as a weight from 0.01 to 5,000 g, with two decimals. The sheet shows each in full,
  with its fruit's share, on a screen that's 320 px wide or more.
- A fruit that shows under 10% or over 40% is **unusual**. It's allowed, but pointed out.
- Struck-out samples stay on their orchard's screen, and its slip says how many there are. The
  spreadsheet lists their fruit after the orchard's other fruit, as "removed" or "corrected".

### Forecasts and visits

These are proved:

- The rate is that of a least-squares line through the averages of the full-size samples, going back
  eight weeks from the latest. It's rounded down to 0.01 points a week. Without two that are a week
  apart, 0.5 is assumed. Fruit that has never gained is never measured as rising.
- An orchard is forecast ready on the first day that its latest average and weakest fruit, rising at
  that rate, both meet their limits. Under 0.1 points a week, there's no forecast. The trend and the
  forecast start from the rounded figures.
- It's due again on that day, but 3 to 28 days after its sample. That's 14 days at most if the rate is
  assumed, 14 if there's no forecast, and the next day if it only lacked fruit.
- An orchard counts as "Sample too old" just when it isn't cleared or picked, and its latest sample is
  too old. It then has no pass or week, and comes under "No forecast". If that sample passed, a visit is
  suggested for the 57th day after it, and otherwise the visit stays as it was.
- The officer can book another day, which counts if it's after every sample. Only saving a new latest
  sample uses a booking up, and it does so even if the booking is for a later day.
- The list of visits has each once, soonest first. It leaves one out just when that's for today or
  earlier, and the orchard's sheet has a weight typed.

It's only tested that no screen calls such a visit due or overdue, or has it on the calendar. Sampling
lists every unpicked orchard with such a sheet under "Being dried", and not as waiting for a first visit.

### Loads

These are proved:

- A load is accepted just when its orchard is cleared and not picked, its day is from the clearance to
  today, and the latest sample from that day or earlier passes the buyer's current limits. So several
  may share a day, and one may exceed the crop, the plan or the capacity.
- A load keeps the buyer's name and limits, and that sample's day, average and weakest fruit, and never
  changes. It goes only with its orchard, by "Remove wrong entries", or by being removed while the
  orchard isn't picked. A new orchard or a next crop has none.
- An orchard's tonnes **left** are its crop less its loads, never below zero, and none once it's picked.

These are only tested:

- Supply and "Cleared to pick" count what's left, while the board's columns add up whole crops.
- A load, a crop and the weekly capacity are each from 0.1 to 100,000 t. An empty capacity is no limit.
- Those and a buyer's two percentages take a point or a comma, whatever the device's language. One digit
  may follow it, or two if the second is 0. More is refused, never rounded, as is a thousands separator.

### The plan

A week's **room** is the capacity less the loads that are dated in it, picked orchards' included, and
is never below zero. An orchard's **first possible week** is the first in which it could be both ready
and sampled. Any number of orchards that can't wait their turn can be marked **Pick first**, under
**More** on their screens.

These are proved, of the orchards that aren't set aside:

- The eight weeks are filled in order, and none beyond its room. No fruit is planned before its first
  possible week, and it waits past a week only if that's full of fruit whose turn came first. An orchard
  that doesn't fit is split.
- Room goes to marked cleared fruit, then other cleared fruit, then other marked fruit, and then the
  rest. So cleared fruit never waits for fruit that isn't cleared.
- Within each of those, cleared orchards go by oldest clearance. Those that have passed come next, by
  oldest latest sample, and then forecasts by earliest possible day, counting a past day as today.
- Every tonne that's left is counted exactly once: in a week, under "No room in eight weeks", as more
  than eight weeks off, or as having no forecast. An orchard with nothing left is in none of them.
- This week's "Picked" has just the loads that are dated in it. The **picking list** has just this
  week's cleared fruit, in the plan's order.
- An orchard can be marked just when it's on the board and isn't picked, and a new one has no mark. A
  mark goes only when it's taken off or the orchard is picked, and "Mark as not picked" doesn't bring it
  back. It changes no orchard's stage, forecast, visit, first possible week or tonnes left.

These are only tested:

- Ties go to the orchard that was added first.
- This week's total includes its loads. Supply says by how much all buyers' loads exceed the capacity.
- Choosing a buyer shows their part of the same plan, and the loads that were recorded for them, even if
  the orchard has since been sold to another. The picking list is always the whole packhouse's.
- The chart draws a week's small orchards as one block for each colour, and "Orchards by week" names
  them all. A capacity that's over three times the fullest week is given in the key, and not drawn.
- A marked orchard says "Pick first" on its card and its screen, in "Orchards by week" and on the picking
  list, and both list it before the others. If it isn't cleared, its screen says that cleared fruit goes
  first. The example has no marks.

### Wrong dates

These are proved:

- No change dates a sample, a clearance, a load or a picking after today, or a picking before a sample
  or its clearance. A sample may come after the clearance.
- Just the orchards that have such a day are **set aside**. One comes back when the clock catches up, or
  when the officer presses "Remove wrong entries". That takes away what's dated after today, and a
  picking that's out of order.

These are only tested:

- A notice says that an orchard is set aside. It's then on no screen but Records, and neither it nor its
  loads are in the spreadsheets. It stays in storage and in backups, since the clock may be what's wrong.
- While the device's year is outside 2001 to 2998, the page only says so, and offers a backup.

### Questions

These are only tested:

- The officer is asked before clearing an orchard, or marking it as picked, while its sheet has any
  weight typed. The sheet is kept either way.
- They're asked before a clearance comes to rest on an unusual fruit, whether by clearing or by saving,
  correcting or removing a sample. That the board finds such a fruit just then is proved.
- Marking an orchard as picked records no load, so they're asked if there's a capacity and it has none.
- They're asked before removing an orchard that has any loads or samples, struck out or not, since those
  go with it.
- Accepting a question about an orchard does nothing, and says why, if the orchard, its buyer's limits
  or its sheet is no longer as it was. Trying again asks afresh. Other orchards and the buyer's name
  don't matter. The questions before Restore and emptying the board aren't checked in this way.

### Keeping work

These are proved:

- A change to an orchard is refused only for a fixed list of reasons, which is `is_allowed` in
  change_spec.stet, and it then changes nothing.
- An edit of a buyer, an orchard's details or a sample is refused if the version that it replaces has
  since changed.

These are checked each time that a board or a backup is read:

- Its weights, tonnes, shares, limits and days have to be in range, its samples in order, and its
  clearances and marks allowed by the rules above. A board that fails is reported, and isn't used.

These are only tested:

- A form remembers the version that it opened. It goes if another tab removes what it edits, or gives
  its sample another day.
- Undo, backups and Restore cover struck-out samples, loads, the capacity and marks. A board from before
  them has none. Backups leave out unfinished sheets, and Records says so.
- Undo is refused if the board has changed since. Undoing a new sample puts its weights back on the
  sheet, and is refused if another sheet has been started for that orchard.
- The board and the sheets outlast a killed browser. A board that an earlier release saved, and that
  fills over half of the browser's 5 MB, may still lose its last minute.
- A saved board that can't be read can be downloaded, from Records once it has been saved over.

## Known limits

The page can't tell if fruit from another day or orchard is typed on the wrong sheet, and can't notice
a fast clock until it's put right. If two tabs save within a few milliseconds of each other, the browser
may lose one change. The owner has accepted the assumed rate and the waits, but neither they nor the
example's limits have been checked against field data.

These could also mislead the officer or lose work, and have been left as they are:

- "Mark as not picked" asks nothing, however old the sample, so last year's orchard can take the whole
  picking list.
- Once a failing sample has withdrawn a clearance, a load that was really picked before it can't be
  recorded, and its room is given out again.
- A backdated load may rest on an old or unusual sample with no question.
- A set-aside orchard's loads take no room, so a week can be overfilled with no warning on the list.
- Removing a load asks nothing and leaves no trace. On a device that's a day slow, "Remove wrong
  entries" deletes that day's real loads.
- Nothing is asked about a load that's far above the crop, or about marking an orchard as picked when
  only some of its loads are recorded.
- A saved load isn't checked against its limits or any sample, so an edited backup can bring in one
  that was never cleared.
- A failing sample that's given too early a day leaves the clearance, and nothing says that it isn't
  the latest.
- A forgotten sheet stops its orchard from ever being due, and outlasts Restore and "Empty the board".
- On a phone, a swipe can drag a card back and withdraw its clearance, with Undo but no question.
- A correction isn't kept as it's typed, so fruit that's added to a saved sample can't wait there to dry.
- Messages give the range of tonnes as "0.1 to 100,000", though the largest has to be typed 100000.

## Going back to an earlier release

Download a backup first, and reload any tab that's still running another release.

- A release that moves a clearance's day to a later sample's can't read a board or a backup at all, once
  an orchard has a sample from after its clearance.
- A release that doesn't show struck-out samples, loads and the capacity, or "Pick first" marks drops
  them when it saves.
- The earliest releases, which could lose work when the browser was killed, won't find the board.

## The code

It's all in site/src.

| Where | What's there |
|-|-|
| rules/ | The rules and their claims, with no state or views. change_spec.stet says what each change may do |
| state.stet, drafts.stet | The saved board and the unfinished sheets, in the storage that keeping.stet chooses |
| calendar.stet | Today's date |
| changes.stet, moves.stet, undo.stet | The ways of changing the board, and taking a change back |
| questions.stet | Every question that the officer is asked, and when |
| wording.stet, addresses.stet | Shared words, and an orchard's addresses |
| screens/, parts/ | The screens, and the views that they share |
| helpers.tests, rules/values.tests | The boards, steps and values that tests share |

Claims in app.stet keep a new change from skipping Undo, and a new question from calling
`dialog.confirm` without checking its orchard. changes.tests, questions.tests and figures.tests list
every way of changing the board, every question about an orchard, and every field for tonnes or a
percentage, so add new ones there.

Page tests read back the figures, lists, charts and spreadsheets against answers that were worked out by
hand. They also cover the order of a column's cards, dragging, pasting, double clicks, two tabs at once,
full or damaged storage, midnight, 300 orchards and a phone's width. Generated seasons and plans are
compared with plain models of the rules, and generated boards are read back from their JSON. That
forecasting doesn't crash is tested on those seasons, and on the most distant forecast there can be.
The scripts in test/ open the built site offline, and after killing the browser. Picking up a new
release has only been tried by hand.

The page uses Stet's look, icons, dialogs, toasts, menus, tooltips, uploads, sortable board and data
table. Stet has no part for charts here, so those are drawn in SVG and CSS. These parts aren't used:

- data_table's grid keeps an edit only on Enter or Tab, while the weighing sheet has to save each key and
  explain a half-finished row. Pasting does use its reader.
- The combobox isn't needed for a packhouse's few buyers and varieties.
- Tabs aren't needed, since each screen has an address of its own.
- `dialog.confirm` declines by itself after a `FileButton` is used, so Restore's question is an
  `AlertDialog`.
