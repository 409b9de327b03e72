# Reviews

These are as they were written. Both bugs have since been fixed, and so have the second look's points
1 and 2. README.md gives what's left of the other points as limits.

## January 8, 2027, a second look

One more bug was found, in the printed calendar. The bug in the round's date, below, is still open.

### What was tried

This looked where the review below didn't. All of it was in Chromium, on the site that
`stet release` builds.

- 150 random buildings of 8 banks, with up to 7 filters each, against a separate model. It follows
  the page's method of fitting, so it checks the working and not the method. Compare's costs, order,
  marks and savings all agreed, as did each card's week and pressure. Of the banks, 515 had six or
  more counted readings, 164 a borrowed curve, 64 a raised one and 336 a marked type.
- Printing the calendar, and the screens at a phone's width.
- A browser killed just after a round was saved, opening with no network, a damaged saved log, an
  older backup, and one from the device's future.
- Midnight with the round open, time zones from UTC−11 to UTC+14, and eight browser languages.
- Sorting the tables, odd numbers on a round, and a round of 120 banks over several pages.
- Starting from an empty log, moving a change and moving it back, deleting a change or a bank and
  undoing that, and two tabs editing one bank or the price.

Below, today is March 1, 2027, and the banks and types are those of TICKET.md's cases. Pleat is the
same as Bag, at €60 a cell.

### Bug: the printed timeline leaves out every suggested change

- **Input.** Load the example, open Calendar and print it, with "Background graphics" off, as it is
  by default. This was seen in Chromium's print to PDF.
- **Right answer.** The timeline has all 16 changes, as on the screen. README.md says that the
  calendar is "to print", and the page has a Print button.
- **What it did.** It printed only the 8 later changes. All 8 suggested ones are missing, and so are
  the bars for the time left. Vivarium extract is overdue, but its first mark is in June. AHU-1 is
  due March 29 – April 4, but its first marks are at the end of July. AHU-3 final, Cleanroom HEPA
  and both AHU-2 banks have empty rows, as if they needed no change all year.
- The list of months under the timeline prints correctly. So does the timeline, if "Background
  graphics" is ticked.

### For the owner to decide

These follow the rules as they were given, but could hurt. Each was seen.

1. **Compare can advise a type whose filters really did fail within a week.** Final had a Pleat that
   read 70, 74, 78, 82, 86 and 90 Pa, four weeks apart. The next three Pleats each went from 80 to
   300 Pa in four days, and were taken out. Its Bag has since read 90, 100, 111, 123, 137 and 152 Pa,
   four weeks apart. Compare says "Pleat would save €800 a year", with no mark. A filter is only
   judged once it has four weeks of readings, which one that's changed in its first week never has.
   README.md's decisions don't give that limit. Should such a filter count as failed?
2. **A leaking filter makes its type look cheapest.** Final's Pleat read 100, 90, 80, 70, 60, 50, 45
   and 40 Pa, a fortnight apart, and its card warns that it may be torn. Compare gives no warning,
   and tells a like bank that has the Bag above that "Pleat might save €1,375 a year". Should a
   filter whose pressure has fallen be left out?
3. **A reading just under the limit can leave the change months away, with no warning.**
   - A Bag that was fitted a week ago has one reading, of 249 Pa against a limit of 250. With no
     earlier curve, its card says "Change Feb 21, 2028".
   - A HEPA filter with a limit of 450 Pa read 255, 263 and so on to 391 Pa, four weeks apart, and
     then 449 Pa today. Its screen gives 414 Pa for today, and "Change May 24 – May 27", since the
     reading is under 15% above the curve.
4. **One stray key dates a round weeks back.** Type `1` as Pre's pressure on March 2, and leave. On
   March 15, type 115 Pa over it, add the airflow and save. It's logged on March 2. The date field
   shows that day, but nothing draws the eye to it. Should an old sheet ask first?
5. **A sudden rise gives one filter two yearly costs.** Final read 100, 102 and so on to 138 Pa, a
   week apart, and then 240 Pa today. Its screen says €4,295 a year, by the raised curve. Compare
   says €3,062 for that same filter, by the curve as it was fitted. Which should the budget use?

## January 8, 2027, after closed weeks

One bug was found, in the round's date. None was found in closed weeks or in the planning.

### What was tried

All of it was in Chromium, on the site that `stet release` builds.

- 400 random buildings, against a separate model that was written from the tickets. They had
  handlers, up to 20 closed weeks in a row, stopped and slow fans, sudden drops, and a "today"
  anywhere in 13 months. Every card's week and reason agreed, as did the calendar's shutdowns, later
  changes and total. Each filter had at most five readings, so the model checked only exponential
  curves, and no borrowed ones. It didn't check Compare.
- Closing weeks at 1990, 2199 and New Year, double clicks, Undo, two tabs and full storage.
- Clearing and restoring a log, and backups that were cut short or broke a rule.
- Back with a form open, dates typed key by key, English and German numbers, and odd names in the
  CSV and the calendar file.
- 100 banks with 26,000 readings and 208 closed weeks. Each screen opened in about half a second.

Below, today is March 1, 2027, and Pre and Final are the banks of TICKET.md's cases.

### Bug: a round with an impossible date is saved under a day that nobody chose

- **Input.** On Round, enter 104 Pa and 20000 m³/h for Pre. In the date field, type `02` and `29` on
  the keyboard, so that it shows 02/29/2027, which doesn't exist. Press **Save the round**. It's the
  same if the date is typed first.
- **Right answer.** Nothing is saved until the date is put right. The round refuses a future day,
  and the forms for a reading, a change, a shutdown and a closed week all refuse an impossible one.
- **What it did.** The button stayed enabled, beside "1 of 2 read". The page said "1 reading saved",
  and logged it on **February 2**. Pre's change moved from March 15 – March 21 to March 8 – March 14,
  where the same reading on February 28 moves nothing. A notice does say that the date is invalid,
  but not that the round was saved under another day, or which.
- **Likewise,** 02/30 is saved as February 3, and a date with a part erased is saved too.

### For the owner to decide

These follow README.md's rules, but could hurt. Each was seen.

1. **A change that's stuck in a closed week looks like any other.** Close the eight weeks from
   March 1. Pre's card says "Change Mar 15 – Mar 21" and "Lowest cost". The calendar's list and the
   calendar file don't say that the week is closed. The bank's screen does. Should they too?
2. **Sharing can pull a bank from an open week into a closed one.** With the same weeks closed and
   both banks in the €150 handler, Final is changed April 12 – April 18, though its own week,
   May 10 – May 16, is open. Should it keep its own week?
3. **A filter that was fitted today can be due this week.** Give Pre a maximum age of 4 weeks, fit
   it today, and close March 8 – April 4. Its card says "Change by Mar 7". With 30 weeks closed from
   March 8, the usual Panel says the same just after its change is logged. Should a move leave a
   filter some shortest life?
4. **A healthy filter can be overdue because the last one failed.** Final's last Bag read 300 Pa
   four times over six weeks. Its new one, fitted on February 8, has read 90, 91, 92 and 93 Pa, a
   week apart. The card says "300 Pa" and "Overdue", as an early estimate, and the calendar budgets
   no later change. Should a failed filter's curve be borrowed?
5. **A low reading can still put a change off for months, with no warning.** README.md gives these
   limits. With Final's readings instead as follows, the last of them today:
   - 150 and 170 Pa, four weeks apart, give May 24. Typing 117 for 170 gives January 31, 2028.
   - 100, 110, 120, 130, 140 and 150 Pa, a fortnight apart, give May 10. Typing 105 for 150 gives
     July 19.
   - 100, 140, 180, 160, 130, 105 and 85 Pa, a fortnight apart, might be a leak. They give
     December 6.
