# Reviews

The five bugs below have been fixed. Of the cases for the owner, README.md now has the answers to the
first review's 6, to the passing sample in its 2, and to the second review's 1 and the comma in its 5.

## 9 January 2027, of commit 00395cb

I drove the built page in Chromium, with real keys and clicks. Two bugs turned up, and neither clears
immature fruit.

**What I tried.** Supply's weeks on 80 random boards, against a model that I wrote from README.md's
rules: all agreed. Odd weights, tonnes, dates, names and pastes. Double clicks, corrections, Undo, Back,
and a sheet in two tabs. Backups that were cut short or edited to break a rule. Full storage across
midnight, a slow clock, and far time zones. Slips and picking lists printed to PDF, with up to 1,200
orchards. A board of 100 orchards, each with ten samples of 100 fruit, which opens in 5 s. I didn't try
dragging, a phone, going offline or a killed browser.

The cases below start from the board in TICKET.md, on Monday 1 March 2027. Acacia was cleared on
25 February and Brook on the 27th, so the picking list has Acacia 12.0 and Brook 8.0.

### Bugs

**1. A struck-out sample still sets the clearance's day, and so changes the picking list.**

- Input: save a sample of 25% for Acacia, dated today, as if on the wrong orchard. Then Remove it.
- Right answer: Acacia is cleared on 25 February, and the list is as it was. README.md says that
  struck-out samples "count for nothing", and the ticket in 15d0e61 says that one "never changes a
  clearance".
- What it did: Acacia's screen and slip say that it was cleared on 1 March, though nobody cleared it
  then and it has no sample from then. The list has Brook 15.0 and Acacia 5.0. A load for 27 February
  is refused as "before the orchard's clearance". Nothing warns of this, and only Undo or a backup puts
  the day back.
- A correction does the same. Save that sample with the sheet's default of today, and correct its day
  to 26 February: the clearance stays on 1 March, with the same list and refusal. Dated 26 February
  from the start, it gives a clearance on the 26th and Acacia 12.0, and the load is accepted.

**2. A load of "2.50" t is refused, and told to be in a range that it's already in.**

- Input: on Brook, Record a load, type `2.50` or `2.00`, and save.
- Right answer: a load of 2.5 or 2.0 t. README.md allows 0.1 to 100,000 t, and the weighing sheet
  accepts such a trailing zero.
- What it did: it saved nothing, and said "Enter the load's weight, from 0.1 to 100,000 tonnes."
  `2.55` gets the same words, and neither the form nor README.md says that one decimal is the most.
  A crop or capacity of `12.50` and a buyer's limit of `23.50` get only "This isn't valid."

### For the owner to decide

README.md or a ticket allows each of these. I saw each one, and it could hurt someone.

1. **Last year's orchard can take the whole picking list.** "Mark as not picked" on 30 t that was
   sampled 364 days ago asks nothing, and the list becomes that orchard's 20.0 t alone. Should it ask
   first when the sample is too old?
2. **Fruit that was really picked can't always be recorded on its day.** Acacia is picked on 1 March,
   and a sample is saved on the 2nd before the load is. If that passes, a load for the 1st is refused.
   If it fails, no load can be recorded, and the week's room is given out again.
3. **A set-aside orchard's loads take no room.** With 10.0 t loaded from Brook today and a load dated
   tomorrow, the list has Acacia 12.0, which makes 22.0 t in a week of 20.0. The screen says that an
   orchard is set aside, but the list doesn't.
4. **A load can go without a record.** Remove asks nothing. On a device that's a day slow, "Remove wrong
   entries" asks, and then deletes that day's real loads. Samples are kept struck out. Should loads be?
5. **Picking with only some loads recorded asks nothing.** With 1.0 of its 12.0 t recorded, marking
   Acacia as picked frees the other 11.0 t of room, and all 15.0 t of Brook goes on the list.
6. **A mark on an orchard that isn't cleared may do nothing this week.** Marking Cedar leaves the list
   as it was, though TICKET.md puts marked orchards ahead of unmarked ones. This is the open question
   at the top of README.md.
7. **An edited backup can bring in a load that was never cleared.** One at 5.0% dry matter against a
   limit of 23.0%, on Cedar, was restored and listed with no warning.

## 9 January 2027, second review, of commit 7247cd0

I drove the built page in Chromium, and looked where the first review didn't. Three new bugs turned up.
The first two need two tabs, and each leaves an orchard cleared on a mistyped weight. The code is
unchanged since the first review, so its two bugs are still open.

**What I tried.** These held up:

- Dragging six kinds of orchard to every column by mouse, and some by keys and by touch.
- Every screen at a phone's width of 360 px, and double taps on Remove, Clear and Mark as picked.
- Opening with the server gone, hanging or answering 503, after one visit to a weighing sheet.
- Killing the browser after a Restore, typed weights and a failing sample. That includes two tabs, 300
  orchards, a slow processor and a clock that's put back. No saved board or new sheet was lost.
- A tab that's frozen, or left and come back to, while another withdraws a clearance.
- Pasting decimal commas, capacities in four locales, names that look like formulas in the spreadsheet,
  searching for accented names, and printing a slip in dark mode.

The phone was Chromium's emulation. I didn't try a real one, another browser or picking up a new release.

The cases start from the board in TICKET.md, on Monday 1 March 2027. Each fruit is 100 g fresh.

### Bugs

**1. An orchard is cleared on an unusual fruit with no question, if another tab saves it meanwhile.**

- Input: in tab A, type three fresh weights on Cedar's sheet. In tab B, press Cedar's "Clear for
  picking", which asks "Clear it while a sample is being dried?" Leave that open. In tab A, type dried
  weights of 21, 21 and 52, a slip for 22, and save. In tab B, press "Clear without waiting".
- Right answer: it asks about the fruit that shows 52%, or doesn't clear. README.md says "Clearing on
  one asks first", and the same sample in one tab does get "Clear it on an unusual reading?"
- What it did: it cleared Cedar on the new sample, and neither tab asked about that fruit. The slip
  has an average of 31.3%, where the real one is 21.3% and fails.

**2. A weight that's corrected in another tab is lost, and the mistyped one is saved.**

- Input: in tab A, type dried weights of 21, 21 and 52 on Acacia's sheet, and save. That asks "Keep it
  cleared on an unusual reading?" Leave it open. In tab B, change 52 to 22 on the same sheet. Tab A's
  sheet now shows 22 too, behind its question. Press "Keep it cleared".
- Right answer: the 22 isn't lost. Either it's saved, which withdraws the clearance, or nothing is
  saved and the sheet stays. README.md says that "the sheet is kept as you type".
- What it did: it saved 52, left Acacia cleared, and emptied the sheet in both tabs. The question still
  spoke of 52%, but nothing said that the sheet had changed or that the 22 would be thrown away.

**3. On a phone that's 320 px wide, the weighing sheet's weights can't be read.**

- Input: at that width, type 21.55 and 5.25 for a fruit, and leave the fields.
- Right answer: both can be read, since the officer has to check them against the scale before saving.
- What it did: it showed "2…" and "5.…". A weight of 245.67 also shows as "2…". At 340 px, 21.55 fits,
  and at 360 px so does 245.67.

### For the owner to decide

README.md allows each of these, or doesn't say. I saw each one, and it could hurt someone.

1. **A cleared orchard's slip doesn't mention a failing sheet.** Type dried weights of 18, 18 and 18 for
   Acacia, and press "Finish later". Its screen says "It may be picked", its slip and the picking list
   have no warning, and a load is accepted with no question. Once it's marked as picked, the sheet
   leaves "Being dried". Clearing asks about a sheet. Should these?
2. **A failing sample with too early a day leaves the clearance.** Save those weights for Acacia with
   the day and month swapped, as 3 January. The sheet names that day, but the notice is just "Acacia's
   sample is saved." Should it say when a new sample isn't the latest?
3. **A forgotten sheet stops an orchard from ever being due.** With one digit typed on Dale's sheet, it's
   still "Being dried" on 10 May, and not overdue for its visit of 8 March. A sheet also outlasts "Empty
   the board" and Restore, which says that it "takes the place of all that's here".
4. **A swipe can withdraw a clearance.** On a phone, a swipe up from Acacia's handle, or after resting a
   finger on its card, drags it to Sampled. That asks nothing, though the notice has Undo. Clearing it
   again dates it today, so the picking list has Brook 15.0 and Acacia 5.0.
5. **A load of "2,500" is 2,500 t, with no question.** On Brook, which has 15.0 t, that empties the week's
   picking list. In a Kenyan locale "2,5" is refused as a load or a capacity, though the weighing sheet
   takes a comma for the point. Should a load that's far above the crop ask first?
6. **Fruit that's added to a saved sample isn't kept while it dries.** A second sample for a day is refused
   with "Correct that one to add fruit". But a correction can't be saved with only a fresh weight, and
   isn't kept as it's typed, so a killed browser loses that weight.
