# Reviews

## January 8, 2027, after closed weeks

One bug was found, in the round's date. None was found in closed weeks or in the planning.

### What was tried

All of it was in Chromium, on the site that `stet release` builds.

- 400 random buildings, against a separate model that was written from the tickets. They had
  handlers, up to 20 closed weeks in a row, stopped and slow fans, sudden drops, and a "today"
  anywhere in 13 months. Every card's week and reason agreed, as did the calendar's shutdowns, later
  changes and total. Each filter had at most five readings, so the model checked only exponential
  curves, and no borrowed ones. It didn't check Compare.
- Closing weeks at 1990, 2199 and New Year, double clicks, Undo, two tabs and full storage.
- Clearing and restoring a log, and backups that were cut short or broke a rule.
- Back with a form open, dates typed key by key, English and German numbers, and odd names in the
  CSV and the calendar file.
- 100 banks with 26,000 readings and 208 closed weeks. Each screen opened in about half a second.

Below, today is March 1, 2027, and Pre and Final are the banks of TICKET.md's cases.

### Bug: a round with an impossible date is saved under a day that nobody chose

- **Input.** On Round, enter 104 Pa and 20000 m³/h for Pre. In the date field, type `02` and `29` on
  the keyboard, so that it shows 02/29/2027, which doesn't exist. Press **Save the round**. It's the
  same if the date is typed first.
- **Right answer.** Nothing is saved until the date is put right. The round refuses a future day,
  and the forms for a reading, a change, a shutdown and a closed week all refuse an impossible one.
- **What it did.** The button stayed enabled, beside "1 of 2 read". The page said "1 reading saved",
  and logged it on **February 2**. Pre's change moved from March 15 – March 21 to March 8 – March 14,
  where the same reading on February 28 moves nothing. A notice does say that the date is invalid,
  but not that the round was saved under another day, or which.
- **Likewise,** 02/30 is saved as February 3, and a date with a part erased is saved too.

### For the owner to decide

These follow README.md's rules, but could hurt. Each was seen.

1. **A change that's stuck in a closed week looks like any other.** Close the eight weeks from
   March 1. Pre's card says "Change Mar 15 – Mar 21" and "Lowest cost". The calendar's list and the
   calendar file don't say that the week is closed. The bank's screen does. Should they too?
2. **Sharing can pull a bank from an open week into a closed one.** With the same weeks closed and
   both banks in the €150 handler, Final is changed April 12 – April 18, though its own week,
   May 10 – May 16, is open. Should it keep its own week?
3. **A filter that was fitted today can be due this week.** Give Pre a maximum age of 4 weeks, fit
   it today, and close March 8 – April 4. Its card says "Change by Mar 7". With 30 weeks closed from
   March 8, the usual Panel says the same just after its change is logged. Should a move leave a
   filter some shortest life?
4. **A healthy filter can be overdue because the last one failed.** Final's last Bag read 300 Pa
   four times over six weeks. Its new one, fitted on February 8, has read 90, 91, 92 and 93 Pa, a
   week apart. The card says "300 Pa" and "Overdue", as an early estimate, and the calendar budgets
   no later change. Should a failed filter's curve be borrowed?
5. **A low reading can still put a change off for months, with no warning.** README.md gives these
   limits. With Final's readings instead as follows, the last of them today:
   - 150 and 170 Pa, four weeks apart, give May 24. Typing 117 for 170 gives January 31, 2028.
   - 100, 110, 120, 130, 140 and 150 Pa, a fortnight apart, give May 10. Typing 105 for 150 gives
     July 19.
   - 100, 140, 180, 160, 130, 105 and 85 Pa, a fortnight apart, might be a leak. They give
     December 6.
