# Air Filter Loading Log

This web page tells ventilation engineers in which week to change each air filter. You enter the
pressure drop and the airflow on your round. The page converts them to a common flow, fits a
clogging curve, and weighs the fan's electricity against the price of a change. It has no server,
and keeps the log in your browser.

A *bank* is a set of filter cells that share a gauge and are changed together. There are five
screens:

- **Banks** has each bank's next change. Open a bank for its curve and costs, or to log a change.
- **Round** takes a round's readings, and checks each against its curve as you type.
- **Calendar** has twelve months of changes and their cost, to print or download.
- **Compare** ranks each bank's filter types by yearly cost.
- **Setup** has the prices, limits, air handlers and closed weeks, with backups and a CSV of the
  readings.

## Getting started

You need Stet, and Node 22.15 or later. Run `stet run --watch`, and open http://127.0.0.1:8080.
Stet's pages are experimental, and this one has only been tried in Chromium.

The first visit shows a made-up laboratory. These steps get from there to a suggested week of your
own. Leave any field that isn't named as it is.

1. Press **Start your own log**, and then **Replace**. The log is now empty, and electricity costs
   €0.22 a kWh, which you can change under Setup.
2. Press **Add a bank**. The page first asks for a filter type. Name it `Panel`, choose the grade
   Coarse, and type a price of `10`, a pressure limit of `150` and a maximum age of `26`. Press
   **Save**.
3. Name the bank `Pre`, and type a common flow of `20000`, `6` cells and labor of `100`. For
   **Fitted on**, pick the day twelve weeks (84 days) before today. Press **Save**.
4. Open **Pre**, and press **Add a reading**. Type a pressure drop of `60` and an airflow of
   `20000`, and pick that same day twelve weeks ago. Press **Save**.
5. Go to **Round**, and type today's reading for Pre, which is `69.5` Pa at `16000` m³/h. The fan is
   running slowly, so the line shows "102 Pa" at the common flow. Press **Save the round**.

Pre's card now says "In 3 weeks" and "Lowest cost · early estimate", and gives that week's dates. On
March 1, 2027, that would be "Change Mar 22 – Mar 28". Open Pre to see a best life of 15 weeks, and
a yearly cost of €2,071.

To check a change to the code, run `stet prove` and `stet test --scripts`. `stet release` writes the
site to site/dist, for a host that answers every path with index.html.

## What's proved and what's only tested

A *counted* reading is one that a curve is fitted to. A bank's *deadline* is the last day within its
limits. Its *own day* is the day on which it would be changed alone, and its *own week* is that
day's week. Its *suggested* change may be earlier, to share a shutdown.

**The proofs take the page's own curves and costs as given.** The formulas that convert a reading,
fit and project a curve, and work out costs are only tested. So is that the costs are finite, and
that rounding can't tip a reading of exactly three quarters, or exactly the limit, to the wrong
side. Reading what's typed, passing it to the rules, saving, Undo, the round's sheet, the calendar,
the exports and all that the screens show are only tested too. A proof says nothing of a call that
panics, and it isn't proved that none does.

### SPEC.md's three rules

1. **The suggested change never comes after the projected pressure limit or the maximum age.** This
   is proved for every day of the suggested week, even if it's shared or moved out of a closed week.
   A filter that's projected to be over its limit from the start is due on the day it was fitted.
   It's also proved that a reading at the limit makes the change due by that reading's day, unless
   it's set aside or the fan was stopped, and that a filter which borrows a curve is changed before
   its own curve passes the limit. If the latest reading has raised the forecast, that last part is
   only tested.
2. **Readings taken with the fan stopped are kept out of the curve.** It's proved that such a
   reading never counts, and that the bank's curve, costs and own week are the same without it. The
   curve that decides the change is fitted to just the counted readings of that filter, or of an
   earlier one of its type in its bank, and only the latest counted reading can raise it. A round's
   line that's marked as stopped is proved to give an airflow of 0. It's only tested that such
   readings change no comparison and no shared week.
3. **Every reading belongs to exactly one installed filter.** This is proved for any history that
   the page can make. A filter has just the readings from its time in service, by day, and within a
   day as logged. A saved log or a backup is checked each time it's read, and is refused if a
   reading has no filter, or two of a bank's filters were fitted on one day.

### The other proofs

The rules that are named here are given under their subjects below. What isn't called proved is only
tested.

- **Readings.** It's proved which readings are sudden drops, and when each of the two warnings is
  called for. With any one sudden drop, the bank has the same curve and costs as without it. Its own
  day, week and deadline are no later, and are the same unless the drop is at the limit. Several
  drops at once are only tested, as is what a drop does to Compare and to shutdowns.
- **The cheapest week.** It's proved that the deadline is as late as the limits allow, that the day
  is the cheapest until then unless a closed week moves it, and that no best life is past the
  maximum age or its curve's limit.
- **Closed weeks.** It's proved where a bank's own day moves to and when it stays, and that a later
  filter's own day is after its fitting and within its limits. That later changes move by the same
  rule is only tested. Closing or reopening a week is proved to change just that week in the log,
  and to alter no bank's curve, best life or yearly cost. Closing is refused just if it's closed
  already.
- **Shutdowns.** It's proved that sharing never puts a change, or the end of its week, after the
  bank's own, and alters nothing else in its forecast. A bank has its shutdown's week, unless it's
  overdue or in none, when it has its own. It's only brought forward if it meets the rule for
  joining on the shutdown's day. That it does join when it should is only tested, as are the
  shutdown's day, whose banks it takes, the first day of its week and the later shutdowns.
- **Logging a shutdown.** It's proved that each ticked bank gets its new filter, or else the log is
  as it was, that no other bank is touched, and that it's accepted whenever each of its changes
  would be. Which filter keeps that day's readings is only tested.
- **Compare.** It's proved whether one filter failed in its first week, gives a curve or is left
  out, and that a type is marked just if a filter that it's judged by has failed. An unmarked type
  is advised whenever one is listed, and a marked one never is. A saving is the advised type's, and
  is given just if that costs less than the fitted one. Gathering, choosing and scaling a type's
  filters are only tested, as are its mean cost, the order, that the advised type is the cheapest,
  and why a type has no cost.
- **Rounds.** It's proved that on the day of a change, a running fan's line gives no reading until a
  filter is chosen, and the reading is then that filter's. Any other goes to the filter that was in
  by the end of its day. Holding up the round, and all about its date, are only tested.
- **Edits.** It's proved that deleting a reading or correcting it in place is accepted, and leaves
  every other as it was, however many are alike. Moving one to another day or filter replaces just
  that one. Logging, moving or deleting a change keeps every reading in its order, and at most marks
  those of that day as before or after it. Editing a bank, type or handler touches no other, nor the
  price of electricity, except that a deleted handler's banks are left with none. Going back to an
  earlier log frees no bank's id, by which the round and the calendar file know it. That a bank's
  edited readings and changes are then put into the log is only tested.

The claims are in site/src/rules, and the longer proofs in proofs/ there. Shutdowns, later changes
and Compare are tested against plain models on generated logs, and the round's date with random keys
in Chromium. The scripts in test/ check that typing on a round refits no curve and plans no
shutdown, and that each screen prints its marks with backgrounds on or off. Opening without a
network was tried by hand.

## The other rules and limits

### Readings

- Units are metric. A pressure is converted by multiplying it by (common flow / airflow) to the
  power of its type's exponent. The limit and the electricity go by the common flow, so make that
  the bank's usual one.
- A reading isn't counted if the fan was stopped or under a fifth of the common flow, if it's 0 Pa,
  or if you set it aside. It stays in the log, but out of every curve, cost and comparison.
- Any other reading is left out likewise if it's a *sudden drop*, which at the common flow is under
  three quarters of both of that filter's last two counted readings before it. It may be a slip, a
  torn filter or a change that nobody logged. It's labeled in the readings, the chart and the CSV,
  and on the round as it's typed. Correcting, deleting or setting aside a reading, or logging a
  change, decides this afresh.
- One reading at the limit, as read or as converted, makes the change due unless it's set aside or
  the fan was stopped. That holds even for a sudden drop. It holds too for a blocked filter that
  lets under a fifth of the common flow through, whose reading is still "Fan too slow", but for the
  limit alone is converted as if at a fifth. If a reading at the limit was a slip, correct it or set
  it aside.
- The bank's card and screen warn you if the filter in service has a sudden drop with no counted
  reading after it. Otherwise they warn that its pressure has *fallen*, so it may be leaking, if its
  latest counted reading is under three quarters of its first. That warning changes none of the
  bank's curves, dates or costs.
- A low reading can still put a change off for months with no warning. A filter's first two counted
  readings are never sudden drops, and smaller slips count. Smaller falls aren't noticed, and nor is
  a slow fall from a peak that stays above three quarters of the first reading.
- Two falsely high readings in a row make the true ones after them look like sudden drops, so set
  those two aside by hand.
- A reading just under the limit gives no warning. With no curve, or if the reading is under 15%
  above the curve, the change can still be months away.

### Curves, costs and the cheapest week

- The curve is exponential, unless six or more readings clearly show a straighter or a sharper one.
  It never falls, so falling readings give a level curve.
- If the latest counted reading is over 15% above the curve, the forecast is raised to it. The
  bank's yearly cost then goes by the raised curve and Compare by the fitted one, so one filter can
  have two yearly costs.
- A filter is *young* until it has four counted readings over four weeks. It borrows the last curve
  of its type in its bank, unless its own reaches the limit sooner. It borrows even a failed
  filter's curve, so a healthy one can be overdue until it has the readings, with no later change in
  the calendar.
- The yearly cost is the fan's electricity across the filter, plus cells, labor and any shutdowns,
  at today's prices. The best life goes by the curve alone, even if a reading at the limit has made
  this filter due sooner.
- A bank's own day is the cheapest from today to its deadline, and the last of any that cost the
  same. With no curve it's the deadline, so only age counts. A limit cuts the week short.
- Once the deadline has passed, the suggestion stays there and the bank is overdue, whatever is
  closed or shared. The calendar counts its cost in this month.
- After each change, the calendar plans a new filter that clogs as this one does, and is due one
  life later. Those later changes are only for the budget.

### Closed weeks

Pick a date from 1990 to 2199 under Setup to close its week, Monday to Sunday, for the whole
building. Closing and reopening have Undo, backups keep the weeks, and the timeline shades them.
Closing a week alters no comparison, and readings and changes can still be logged in it.

- An own day that falls in a closed week moves to the nearest open day, or the later of two, and
  takes that day's week. It never moves into the past, past its deadline, or to the day of the
  filter's fitting, since a bank can't have two changes on one day.
- It only moves earlier if the filter is by then at least halfway from its fitting to the day that
  it would have had, or if a new one that clogs alike would be within its limits on the first open
  day after the closure. A move leaves a filter no shortest life, so one that was fitted today can
  be due this week.
- If that leaves no open day, the change stays in its closed week. Only the bank's screen says so,
  and why. Its card, the calendar's list and the calendar file show it like any other.
- The calendar's later changes move likewise, each within its own filter's limits, and the next life
  counts from the moved day.
- A bank that was moved gives "Closed week" as its reason, unless it's then brought forward to share
  a shutdown. Either way, its screen names the week that it would have had.

### Air handlers and shutdowns

Add an *air handler* under Setup, with the cost of one shutdown, and choose it in each of its banks'
forms. A bank with no handler is planned alone. Shutdowns and their savings go by the own days after
any move out of a closed week.

- A handler's next shutdown is on the earliest own day of its banks, or today if that has passed. It
  takes each of them that's due by then. The rule repeats with the new filters through the
  calendar's twelve months.
- Another of its banks joins if its filter will be at least halfway from its fitting to its own day,
  and the *waste* is less than the shutdown's cost. The waste is the yearly cost of changing at that
  earlier age, less that at its own day, times the earlier age in days over 365. With no curve, only
  the price of the changes counts, shutdown included. The week that's shown can begin up to six days
  before the shutdown's day, when the waste may be more than that cost.
- A bank's suggested change is the first shutdown that takes it, or else its own day. Banks whose
  suggested change is the same shutdown show the same week. That's cut short by the limits of their
  filters in service, but not of later ones, and doesn't begin before any of them was fitted. If one
  bank is overdue, the others in its shutdown are due by today. The calendar file still has an event
  for each bank.
- A shutdown has to be in a closed week if one of its banks is overdue in that week, or has no open
  day to move to. Other banks join it by the usual rule, even from an open week of their own.
- A sudden drop never puts its own bank's change off, and moves no shutdown unless it's at the
  limit. Then it moves the shutdown to today. Another bank may be too young for that one, and is
  changed later than it would have been, though never after its own day.
- Only the calendar counts a shared shutdown's cost once. A bank's own day, best life and yearly
  cost, the overview's yearly figures and Compare all charge a whole shutdown to each change. So
  those yearly figures are too high for banks that share.
- **Log a shutdown**, on a bank's screen, logs a change for all the ticked banks or for none, and
  one Undo takes it back. If it's refused, each bank at fault is named. The form ticks every bank
  that the shutdown takes, even as a later change. It lists and ticks them as it opens, and another
  tab's work doesn't change that.

### Compare

- Only types of one grade are compared, each by the mean of up to five recent filters. A type that a
  bank hasn't tried is scaled from other banks by flow per cell and running hours. That assumes
  cells of one size and air that's equally dirty, so it's marked as an estimate.
- A filter has *failed* if it has a counted reading at the limit when it's seven days old or less.
  However few its readings, it's then one of the five, and has failed in any bank that goes by it. A
  filter has also failed in a bank where its curve wouldn't last a week.
- Any filter that didn't fail in its first week needs four readings over four weeks to be judged,
  even if it reads at its limit. It's left out if its pressure has fallen, in service or removed.
  One that's left out takes none of the five places, so its type may be judged by older filters or
  by another bank's.
- A type with a failed filter is marked, and costs the mean of the others, or is "Unsuitable" if
  there are none. Unmarked types are listed first and then marked ones, each by cost, and unsuitable
  ones last.
- Only the cheapest unmarked type is advised. If the fitted type is marked and costs no more, or is
  unsuitable, that type is named with no saving.
- Nothing is advised until the fitted type has a filter to be judged by. Compare then blames a fall
  if that's in the filter in service, or in another of its type that had the readings to be judged.
  Otherwise it asks for readings.

### Rounds

- On the day of a change, you say whether a reading is of the old filter or the new one, and the
  round can't be saved until you have. A bank's first filter isn't a change, and a blank line needs
  no answer. A stopped fan, ticked or typed as an airflow of 0, goes to the new filter whatever was
  chosen.
- The line is checked against the chosen filter, and a removed one goes by its own curve, as its
  chart shows it. The answer lasts through a reload and Undo, and is forgotten if the round moves to
  another day. An answer alone doesn't begin a round.
- A round keeps its day once it's begun, and a blank sheet goes back to today at midnight. One stray
  key begins a round, so the next can be dated weeks back, and only the date's field shows that.
- A round is only saved under the day that its field shows. A date that isn't a whole, real day
  holds it up in every tab, and its entries and answers stay. After a reload that field is blank,
  unless the sheet is too, when it's back at today.
- A saved round can't be undone once the next has been begun.

### Saving

- A form that's left open is refused if another tab has since changed its change, or any reading of
  its reading's day. If that day's readings have come out just as they were, it goes ahead.
- Replacing the log clears the round, and Undo brings both back.
- If the browser can't save the log, a reload brings back the last round, unless another has been
  begun. A log that can't be read can be downloaded under Setup, even after it has been replaced.
- If the browser is killed, the round's sheet may lose its last minute. So the latest entries may be
  missing, or a round that was just saved may be on the sheet again.
- If the device's date isn't from 1990 to 2199, the page only asks you to check it.

### Stet's parts

The page uses the starter's look, data_table, dialog, toasts, tooltips, uploads and icons. Stet has
no part for charts, so those are drawn here. Some parts were read about and left out:

- The history of extra/undo would overwrite another tab's work, which Undo here first checks for.
- A round is typed on a phone, where plain fields suit better than data_table's grid.
- Every list of choices is short and each screen has an address, so there's no combobox, menus, tabs
  or shortcuts.
- A chart shows a whole life at once, with the figures in a table below it, so it isn't zoomable.
