# Air Filter Loading Log

A web page for ventilation engineers. Enter each filter's pressure drop and airflow on your round.
The page converts them to a common flow, fits a clogging curve, and finds the week in which a change
costs least. It has no server, and keeps the log in your browser.

It's written in Stet, whose pages are experimental. It has only been tried in Chromium.

    stet run --watch    # serves it at http://127.0.0.1:8080, with Node 22.15 or later
    stet test --scripts
    stet prove
    stet release        # writes site/dist, for a host that answers every path with index.html

## Using it

The first visit shows a made-up laboratory. Press **Start your own log**, set your price of
electricity under Setup, and add a *bank*: a set of cells that share a gauge and are changed together.

- **Banks** has each bank's next change. Open one for its curve and costs, or to log a change
  or a shutdown.
- **Round** takes all of a round's readings, and checks each against its curve as you type.
- **Calendar** has twelve months of changes and their cost, to print or download.
- **Compare** ranks each bank's filter types by yearly cost.
- **Setup** has the prices, the limits, the air handlers, the closed weeks, backups and a CSV of the
  readings.

## The rules, and what's proved

The rules and their claims are in site/src/rules, and the longer proofs are in proofs/ there.

A bank's *own day* is the day on which it would be changed alone, and its *own week* is that day's
week. Its *suggested* change may be earlier, to share a shutdown. Its *deadline* is the last day
within its limits. A *counted* reading is one that the curve is fitted to.

**The proofs take the page's own curves and costs as given.** The formulas that convert a reading,
fit and project a curve, and work out prices and costs are only tested, as is that the costs are
finite. So are reading what's typed, passing it on to the rules, saving, Undo, the round's sheet,
the calendar, the exports and all that the screens show. A proof says nothing of a call that panics,
and it isn't proved that none does.

**The suggested change never comes after the projected pressure limit or the maximum age.**
(forecast.stet)

- Proved: this holds for every day of the suggested week, which a limit cuts short. It holds too if
  the change is shared, or moved out of a closed week. A filter that's projected to be over its
  limit from the start is due on the day it was fitted.
- Proved: a reading at the limit, as read or as converted, makes the change due by that reading's
  day, unless it's set aside or the fan was stopped. A fan under a fifth of the common flow is
  converted as if at a fifth.
- Proved: a young filter that borrows a curve is changed before its own curve passes the limit. If
  the latest reading has raised the forecast, that's only tested.

**A bank's own week is that of its cheapest day, unless that week is closed.** (forecast.stet,
plan.stet)

- Proved: the deadline is as late as the limits allow. Before any move, the day is the cheapest from
  today until then, and the last of any that cost the same. With no curve, or once the deadline has
  passed, it's the deadline.
- Proved: no best life is past the maximum age or its curve's limit. A best life goes by the curve
  alone, even if a reading at the limit has made this filter due sooner.

**A bank's own day leaves a closed week if it can, but throws no young filter away for nothing.**
(closed_weeks.stet, plan.stet, forecast.stet)

- Proved: it only moves earlier if the filter is by then halfway to the day that it would have had,
  or a new one would be within its limits on the first open day after the closure.
- Proved: of the open days that this leaves from today to its deadline, it takes the nearest, or the
  later of two, but never the day of its fitting. Its own week is then that day's. It only stays if
  there's none, and a day in an open week never moves.
- Proved: a later filter's own day, moved or not, is after its fitting and within its limits.
- Only tested: that later changes move by the same rule, and the next life counts from there.
- This isn't promised of a shared change. A bank whose own week is open can still be brought into a
  closed one, by another bank that's overdue or has no open day to move to.

**Closing a week alters no curve, best life or yearly cost.** (proofs/closing.stet, logbook.stet)

- Proved: this holds for each bank. Closing or reopening changes just that week, Monday to Sunday,
  and nothing else in the log. Closing is refused just if the week is closed already.
- Only tested: that no comparison changes, and that a round and a change can be logged in that week.

**Sharing a shutdown never puts a change after the bank's own day.** (forecast.stet)

- Proved: the suggested day and the end of its week are no later than the bank's own. A bank that's
  in a shutdown has that shutdown's week, unless it's overdue, and any other has its own week.
  Sharing changes nothing else in a bank's forecast.
- Only tested: that a shutdown falls on the earliest own day of its handler's banks, that only those
  banks share it, the first day of its week, and the later shutdowns.

**A bank is only brought forward if it wastes less than the shutdown costs.** (shutdowns.stet)

- Proved: this holds on the shutdown's day, and the filter is then at least halfway to its own day.
  The week that's shown can begin up to six days sooner, when the waste may be more than that cost.
- Only tested: that a bank does join when it should.

**A shutdown is logged for all the ticked banks, or for none.** (logbook.stet)

- Proved: each of those banks gets its new filter, or else the log is just as it was. No other bank
  is touched. The shutdown is accepted whenever each of its changes would be.
- Only tested: which filter keeps that day's readings, and naming the banks that are refused.

**Readings taken with the fan stopped are kept out of the curve.** (loading.stet, forecast.stet,
proofs/left_out.stet, round.stet)

- Proved: such a reading never counts, and a filter's curve is fitted to just its counted readings.
  The curve that decides the change is that one, or one borrowed from an earlier filter of its type
  in its bank. Only the latest counted reading can raise it.
- Proved: with such a reading or without it, the bank's curve, costs and own week are the same. A
  round's line that's marked as stopped gives an airflow of 0.
- Only tested: that such readings change no comparison and no shared week.

**Every reading belongs to exactly one installed filter.** (history.stet)

- Proved: this holds for any history that the page can make. A filter has just the readings from its
  time in service, by day, and within a day as logged.
- Checked each time a saved log or a backup is read: it's refused if a reading has no filter, or two
  of a bank's filters were fitted on one day.

**On the day of a change, a round never guesses which filter was read.** (round.stet)

- Proved: a running fan's line then gives a reading only once a filter has been chosen, and the
  reading is that filter's. Any other reading goes to the filter that was in by the end of its day.
- Only tested: that the round is held up until it's answered, and accepted afterward.

**A round is only ever saved under the day that its field shows.** (sheet.stet)

- Only tested: this holds for keys that are pressed at random in Chromium, between reloads and saves.

**An edit changes only what was chosen.** (proofs/rows.stet, history.stet, logbook.stet)

- Proved: deleting a reading, or correcting it in place, is accepted and leaves every other reading
  as it was, however many are alike. Moving one to another day or filter replaces just that one.
- Proved: logging, moving or deleting a change keeps every reading, in its order. At most it marks
  those of the change's day as taken before or after it.
- Proved: editing one bank, type or handler touches no other, nor the price of electricity, except
  that a deleted handler's banks are left with none. Going back to an earlier log frees no bank's id,
  by which the round and the calendar file know it.
- Only tested: that a bank's edited readings and changes are then put into the log.

**A sudden drop never alters a curve, and never puts its own bank's change off.**
(proofs/left_out.stet, loading.stet)

- Proved: with any one sudden drop or without it, the bank has the same curve and costs. With it,
  the bank's own day, week and deadline are no later, and are the same unless it's at the limit.
- Proved: no counted reading is under three quarters of both of the two before it. The warning is
  called for just when a drop has no counted reading after it.
- Only tested: several drops at once, and that a drop changes no comparison, puts its bank's shared
  week no later, and moves no shutdown unless it's at the limit. One at the limit can put another
  bank's change off (see the decisions below).

**A filter whose pressure has fallen gets a warning.** (loading.stet)

- Proved: the warning is called for just when the latest counted reading is under three quarters of
  the first, and there's no warning of a sudden drop.

**No type is advised if a filter that it's judged by has failed, and no advice rests on one whose
pressure has fallen.** (comparison.stet)

- Proved: a filter is taken to have failed outright just if a counted reading was at the limit by
  its seventh day. Any other gives Compare its curve just if it has four readings over four weeks,
  and its pressure hasn't fallen.
- Proved: a type is marked just if a filter that it's judged by failed outright, or wouldn't last a
  week in that bank. An unmarked type is picked whenever one is listed. A saving is that type's, and
  is given just if it costs less than the fitted one.
- Only tested: gathering, choosing and scaling the filters that a type is judged by, its mean cost,
  the order, that the advised type is the cheapest unmarked one, and why a type has no cost.

It's only tested that rounding can't tip a reading of exactly three quarters, or exactly the limit,
to the wrong side. The shutdowns, the later changes and Compare are tested against plain models, on
generated logs. test/no_refits.sh tests that typing on a round refits no curve and plans no shutdown.
test/printing.mjs prints each screen to PDF, and tests that its marks don't depend on the setting for
backgrounds. Opening without a network was tried by hand.

## Air handlers and shutdowns

Add an *air handler* under Setup, with the cost of one shutdown, and choose it in each of its banks'
forms. A bank with no handler is planned alone, and so are those of a handler that's deleted.

- A bank's *own day* is its cheapest within its limits, with the shutdown's cost added to its labor.
  A closed week may then move it.
- A handler's next shutdown is on the earliest own day of its banks, or today if that has passed. It
  takes every bank that's due by then.
- Another bank joins if its filter will be at least halfway from its fitting to its own day, and the
  *waste* is less than the shutdown's cost. The waste is the yearly cost of changing at that earlier
  age, less that at its own day, times the earlier age in days over 365. With no curve, only the
  price of the changes counts, shutdown included.
- Each bank that's taken gets a new filter, whose own day is one life later unless a closed week
  moves it, and the rule repeats through the calendar's twelve months. The calendar counts each
  shutdown's cost once.
- A bank's suggested change is the first shutdown that takes it, or else its own day. Banks whose
  suggested change is the same shutdown show the same week, cut short by the limits of any of them.
  An overdue bank stays overdue, and the others in its shutdown are due by today.
- **Log a shutdown** logs a change for all the ticked banks, or for none. One Undo takes it back.

**The yearly figures don't count what sharing saves.** A bank's best life and yearly cost, the
overview's yearly figures and Compare charge a whole shutdown to each change, as if the bank were
always changed alone. So they're too high for banks that share. Only the calendar's costs count a
shared shutdown once.

## Closed weeks

Pick a date from 1990 to 2199 under Setup to close its week, Monday to Sunday, for the whole
building. Closing it twice is refused. Closing and reopening have Undo, and backups keep the weeks.

- A bank's own day that falls in a closed week moves to the nearest open day, and of two that are
  equally near, to the later. Its week is then that day's week.
- It never moves into the past, or past the pressure limit or the maximum age. Nor does it move to
  the day of the filter's fitting, since a bank can't have two changes on one day.
- It only moves earlier if the filter is by then at least halfway from its fitting to the day that
  it would have had, or if a new one that's fitted then would be within its limits on the first open
  day after the closure. The new one is taken to clog as the calendar's later filters do.
- If that leaves no open day, it stays where it is, and the bank's screen says why.
- Shutdowns and their savings are worked out from the moved days.
- The calendar's later changes move likewise, each within its own filter's limits, and the next life
  counts from the moved day. The timeline shades the closed weeks.
- A bank that was moved gives "Closed week" as its reason, unless it's then brought forward to share
  a shutdown. Either way, its screen names the week that it would have had.

Closing a week alters no curve, best life, yearly cost or comparison, and readings and changes can
still be logged in it.

## Sudden drops

Take a filter's readings by day, and within a day as logged. One that would otherwise count is a
*sudden drop* if, at the common flow, it's under three quarters of both of that filter's last two
counted readings before it. It may be a slip, a torn filter or a change that nobody logged.

- It stays in the log, but isn't counted, so it's left out of every curve, cost and comparison. It's
  labeled "Sudden drop" in the readings, the chart and the CSV, and on the round as it's typed.
- If the filter in service has one with no counted reading after it, the bank's card and screen warn you.
- A reading at the limit makes the change due, even if it's a sudden drop.
- Correcting, deleting or setting aside a reading, or logging a change, decides all this afresh.

The rule has limits. A filter's first two counted readings can't be judged, and smaller slips still
count. Two falsely high readings in a row make the true ones after them look like sudden drops, so
those two must be set aside by hand.

## Falling readings

If the latest counted reading of the filter in service is under three quarters of its first, at the
common flow, the bank's card and screen say that the pressure has fallen. It may be leaking. Where
the sudden drop's warning shows, it shows alone.

The warning changes none of the bank's own curves, dates or costs, so falling readings still give a
level curve. Smaller falls aren't noticed, and nor is a slow fall from a peak that stays above three
quarters of the first.

Compare leaves such a filter out, in service or removed, unless it failed in its first week. It
takes none of the five places, so its type may be judged by older filters or by another bank's. If
the fitted type is left with no cost, Compare blames the fall when that's in the filter in service,
or in another that had the readings to be judged. Otherwise it asks for readings.

## Decisions where the brief is silent

- **A limit that has passed.** The suggestion stays at the limit, and the bank is shown as overdue.
  The calendar counts its cost in this month. The later changes there are only for the budget.
- **With no open day left before a filter's limit,** the change stays in its closed week, as the
  owner has confirmed. An overdue bank stays overdue. Only the bank's screen says that the week is
  closed. Its card, the calendar's list and the calendar file show it like any other.
- **Other banks may join a shutdown that has to be in a closed week,** by the usual rule, as the owner
  has confirmed. That can take a bank out of an open week of its own.
- **A move leaves a filter no shortest life.** If a new one would get through the closure, a filter
  that was fitted today can be due this week.
- **Converting.** The pressure is multiplied by (common flow / airflow) to the type's exponent. The
  limit and the electricity go by the common flow, so make that the bank's usual one. Units are metric.
- **Other readings that are left out** are those under a fifth of the common flow, those of 0 Pa,
  and those that you set aside. These are never called sudden drops.
- **One reading at the limit,** as read or as converted, makes the change due. If it was a slip,
  correct it or set it aside.
- **A reading just under the limit** gives no warning. With no curve, or if it's under 15% above the
  curve, the change can still be months away.
- **A blocked filter** may let under a fifth of the common flow through. For the limit alone, such
  a reading is converted as if taken at a fifth. It's still "Fan too slow", and stays out of every
  curve, cost and comparison.
- **"A sudden drop never puts a change off"** is only about the bank that was read, as the owner has
  confirmed. A drop at the limit moves its handler's shutdown to today. Another bank may be too young
  for that one, and is then changed later, though never after its own day.
- **The curve** is exponential, unless six or more readings clearly show a straighter or a sharper
  one. It never falls. If the latest reading is over 15% above it, the forecast is raised to that.
  The bank's yearly cost then goes by the raised curve, and Compare by the curve as it was fitted,
  so one filter can have two yearly costs.
- **A young filter** has under four readings, or under four weeks of them. It borrows the last curve
  of its type in its bank, unless its own reaches the limit sooner. With no curve, only age counts.
  It borrows even a failed filter's curve, so a healthy one can be overdue until it has the readings,
  with no later change in the calendar.
- **The yearly cost** is the fan's electricity across the filter, plus cells, labor and any
  shutdowns, at today's prices.
- **A shared week** is only cut short by filters that are in service now, and not by later ones that
  the calendar budgets for. It doesn't begin before any of them was fitted. The calendar file still
  has an event for each bank.
- **The form for a shutdown** lists and ticks its banks as it opens, and another tab's work doesn't
  change them. It ticks every bank that the shutdown takes, even if that's a later change of theirs.
  If it's refused, each bank at fault is named.
- **On the day of a change,** you say whether a reading is of the old filter or the new one, and a
  round can't be saved until you have. A bank's first filter isn't a change, and a blank line needs
  no answer. A round's stopped fan, ticked or typed as an airflow of 0, goes to the new filter
  whatever was chosen.
- **That answer** lasts through a reload and Undo, and is forgotten if the round moves to another
  day. An answer alone doesn't begin a round. The line is checked against the filter that's chosen,
  and one that has been removed goes by its own curve, as its chart shows it.
- **A form that's left open** is refused if another tab has since changed its change, or any of the
  readings of its reading's day. If that day's readings have come out just as they were, it goes ahead.
- **A round keeps its day** once it's begun. A blank sheet goes back to today at midnight. One stray
  key begins a round, so the next can be dated weeks back, and only the date's field shows that.
- **A date that isn't a whole, real day** holds up the round in every tab, and its entries and
  answers stay. After a reload the field is blank, unless the sheet is too, when it's back at today.
- **Replacing the log** clears the round, and Undo brings both back. A saved round can't be undone
  once the next has been begun.
- **If the browser can't save the log,** a reload brings back the last round, unless another has been
  begun. A log that can't be read can be downloaded under Setup, even after it has been replaced.
- **If the browser is killed,** the round's sheet may lose its last minute. So the latest entries
  may be missing, or a round that was just saved may be on the sheet again.
- **If the device's date** isn't from 1990 to 2199, the page only asks you to check it.
- **Only types of one grade are compared,** by the mean of up to five recent filters. A type that a
  bank hasn't tried is scaled from other banks by flow per cell and running hours. That assumes
  cells of one size and air that's equally dirty, so it's marked as an estimate.
- **A filter has failed** if it has a counted reading at the limit, as read or as converted, when
  it's seven days old or less. However few its readings, it's then one of the five, and has failed
  in any bank that goes by it. One that first reads at its limit after seven days needs the usual
  four readings over four weeks to be judged. Any filter has also failed in a bank where its curve
  wouldn't last a week.
- **A type with a failed filter** is marked, and costs the mean of the others, or is "Unsuitable" if
  there are none. Unmarked types are listed first and then marked ones, each by cost, and unsuitable
  ones last.
- **Only the cheapest unmarked type is advised.** If the fitted type is marked and costs no more, or
  is unsuitable, that type is named with no saving. Until the fitted type has a filter to be judged
  by, nothing is advised.

## Stet's parts

The page uses the starter's look, data_table, dialog, toasts, tooltips, uploads and icons. Stet has
no part for charts, so those are drawn here. These were read and left:

- extra/undo, whose history would overwrite another tab's work. Undo here first checks for that.
- data_table's grid, since a round is typed on a phone, where plain fields suit better than a cursor.
- combobox, menus, tabs and shortcuts, since every list of choices is short and each screen has an address.
- zoomable, since a chart shows a whole life at once, and the table below it has the figures.
