# Reviews

## 9 January 2027, of commit 00395cb

I drove the built page in Chromium, with real keys and clicks. Two bugs turned up, and neither clears
immature fruit.

**What I tried.** Supply's weeks on 80 random boards, against a model that I wrote from README.md's
rules: all agreed. Odd weights, tonnes, dates, names and pastes. Double clicks, corrections, Undo, Back,
and a sheet in two tabs. Backups that were cut short or edited to break a rule. Full storage across
midnight, a slow clock, and far time zones. Slips and picking lists printed to PDF, with up to 1,200
orchards. A board of 100 orchards, each with ten samples of 100 fruit, which opens in 5 s. I didn't try
dragging, a phone, going offline or a killed browser.

The cases below start from the board in TICKET.md, on Monday 1 March 2027. Acacia was cleared on
25 February and Brook on the 27th, so the picking list has Acacia 12.0 and Brook 8.0.

### Bugs

**1. A struck-out sample still sets the clearance's day, and so changes the picking list.**

- Input: save a sample of 25% for Acacia, dated today, as if on the wrong orchard. Then Remove it.
- Right answer: Acacia is cleared on 25 February, and the list is as it was. README.md says that
  struck-out samples "count for nothing", and the ticket in 15d0e61 says that one "never changes a
  clearance".
- What it did: Acacia's screen and slip say that it was cleared on 1 March, though nobody cleared it
  then and it has no sample from then. The list has Brook 15.0 and Acacia 5.0. A load for 27 February
  is refused as "before the orchard's clearance". Nothing warns of this, and only Undo or a backup puts
  the day back.
- A correction does the same. Save that sample with the sheet's default of today, and correct its day
  to 26 February: the clearance stays on 1 March, with the same list and refusal. Dated 26 February
  from the start, it gives a clearance on the 26th and Acacia 12.0, and the load is accepted.

**2. A load of "2.50" t is refused, and told to be in a range that it's already in.**

- Input: on Brook, Record a load, type `2.50` or `2.00`, and save.
- Right answer: a load of 2.5 or 2.0 t. README.md allows 0.1 to 100,000 t, and the weighing sheet
  accepts such a trailing zero.
- What it did: it saved nothing, and said "Enter the load's weight, from 0.1 to 100,000 tonnes."
  `2.55` gets the same words, and neither the form nor README.md says that one decimal is the most.
  A crop or capacity of `12.50` and a buyer's limit of `23.50` get only "This isn't valid."

### For the owner to decide

README.md or a ticket allows each of these. I saw each one, and it could hurt someone.

1. **Last year's orchard can take the whole picking list.** "Mark as not picked" on 30 t that was
   sampled 364 days ago asks nothing, and the list becomes that orchard's 20.0 t alone. Should it ask
   first when the sample is too old?
2. **Fruit that was really picked can't always be recorded on its day.** Acacia is picked on 1 March,
   and a sample is saved on the 2nd before the load is. If that passes, a load for the 1st is refused.
   If it fails, no load can be recorded, and the week's room is given out again.
3. **A set-aside orchard's loads take no room.** With 10.0 t loaded from Brook today and a load dated
   tomorrow, the list has Acacia 12.0, which makes 22.0 t in a week of 20.0. The screen says that an
   orchard is set aside, but the list doesn't.
4. **A load can go without a record.** Remove asks nothing. On a device that's a day slow, "Remove wrong
   entries" asks, and then deletes that day's real loads. Samples are kept struck out. Should loads be?
5. **Picking with only some loads recorded asks nothing.** With 1.0 of its 12.0 t recorded, marking
   Acacia as picked frees the other 11.0 t of room, and all 15.0 t of Brook goes on the list.
6. **A mark on an orchard that isn't cleared may do nothing this week.** Marking Cedar leaves the list
   as it was, though TICKET.md puts marked orchards ahead of unmarked ones. This is the open question
   at the top of README.md.
7. **An edited backup can bring in a load that was never cleared.** One at 5.0% dry matter against a
   limit of 23.0%, on Cedar, was restored and listed with no warning.
