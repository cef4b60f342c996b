# Notes

## Rules that must always hold
1. **Food feeds meals only while it's there and good.** A gift counts from its time of arrival, and counted food from just after its count, up to the end of the use-by date. Frozen food is still part of its gift or its line, but goes by its new date. After its old date, it feeds only meals that are served later than the freezing was entered.
2. **No quantity is counted twice,** however a record is entered or put right. What one meal is given, no other meal is, even after the first has been served. What has arrived of a pledge no longer counts as pledged.
3. **A pledge counts only while it's awaited.** It stops once its day is over, it's canceled or its giver is disabled, unless an earlier release did that. It never counts toward a served meal, in a preview either.
4. **Every gap is real.** Earlier meals are supplied first, each takes what will spoil soonest, and what's left is carried forward. So a meal is only short if all that it could use has gone to it or to an earlier meal.
5. **The earliest gap is on top.** On the list of needs, no ingredient is above one that runs short at an earlier meal.
6. **A count replaces the store,** frozen food included. After it, meals have only what it found, what came later and what's pledged. No change to anything before it alters that.
7. **Giving is private.** A member never learns another giver's name. Nobody's giving is ranked or added up, and pledges are listed by date.
8. **A pledge is its giver's.** Nobody pledges from someone else's account, and only its giver changes its amount or date.
9. **The past stays as it was.** A meal whose day has passed can't be deleted or moved to another day, and no meal or pledge is put on such a day. No gift arrives and no count is made at a time that's still to come. Neither a change of time zone nor the end of summer time takes the kitchen's clock back.
10. **An ingredient that's in use stays.** If a meal, a pledge, a gift or a count names it, it can't be removed, and its unit can't change.
11. **Each role may see and do only what's in its row and the rows above.**

| Who | Sees | Does |
|-|-|-|
| A visitor | The sign-in form | Joins, as a member |
| A member | What's needed, the meals, and their own pledges | Makes, changes and cancels their own pledges |
| A storekeeper | The store, its counts, what's frozen, what a sheet asks about, and the awaited pledges with their givers' names | Records what arrives, counts the shelves, corrects both and writes food off. Freezes food, and corrects or undoes that. Cancels a pledge that won't come |
| A coordinator | Everyone's accounts | Plans meals, and keeps the ingredients and the kitchen's settings. Invites people, and disables those of a lower role |
| An admin | | Gives out roles, and demotes or disables other admins |

## Other rules

### Times and amounts
- Every date and time is the one on the kitchen's clock, which follows its time zone. That's UTC until a coordinator sets it.
- When summer time ends, or the zone is changed to one that's behind, the clock stands still until local time has caught up. So a time that comes twice means the first of the two, and one that's skipped has come once the clock jumps past it. Saved times stay as they were entered. Only a kitchen with no meals, pledges, gifts or counts takes an earlier zone's time at once.
- Meals and pledges are at most 366 days ahead. A date that a form suggests is never later than 31 December 9999.
- An amount has up to two decimal places, and is at most 100,000. For a pledge, that takes in what has already come. Forms show an amount as it would be typed: 45, and not 45.00.

### Meals and needs
- A meal is served once its serving time comes. Its gaps and totals then leave the list of needs, and its share is no longer left in the store. Its own page still shows what it lacked. If it used more or less, or was served at another time, a coordinator corrects that, and the store follows.
- Today's meals can be planned, moved and deleted until midnight, even once they're served, since one may have been called off.
- A meal lists each ingredient once.
- Each repeat of a meal is changed by itself, but a meal can be deleted together with its later repeats.
- Scaling a meal to another number of people rounds each amount up to a hundredth, and leaves one blank if it would be too large.
- Meals at the same time are supplied in the order that they were planned. Ingredients whose first gaps are at the same time are listed by name.
- Of two supplies that spoil on the same day, one that's in the store is used before one that's pledged. Otherwise it's the one that arrives first, and then the one that was recorded first. Counted food arrived at the time of its count, in the order of its lines. Frozen food arrived when its gift or its line did, and its freezings go in the order that they were entered.

### Pledges and people
- Until it arrives, a pledge counts from its date, which has no time, for as many days as the coordinator says that the ingredient usually keeps. Then its real use-by date takes over.
- From the list of needs, the form offers the gap's amount, on the day before its meal. It offers the meal's own day if that's today, or if the ingredient keeps for 0 days.
- Someone may pledge more than is needed, but only after they've been told how much is extra, and have said that they'll bring it anyway. They're asked again if they then change the amount or the day.
- An overdue pledge can still be received, and counts again if its giver chooses a new date.
- If less arrives than was pledged, the rest stops counting, unless the storekeeper says that it's still coming.
- Deleting the record of a delivery puts that much of its pledge back, less any extra that other deliveries brought. What another delivery's record says isn't coming stays uncounted, and a canceled pledge stays canceled. So if 4 kg and then 1 kg of a 10 kg pledge came, with the rest said not to be coming, deleting the 4 kg record makes 4 kg awaited again, and not 9 kg.
- Correcting a delivery's amount doesn't reopen a closed pledge. Nor does lowering the delivery that closed it bring back any more, once it has been reopened. To say that the rest is coming after all, delete that record and receive it again.
- The page asks before someone is disabled, and says that their pledges will be canceled. If the disabling is refused, nothing is canceled, and enabling them brings no pledge back. If deleting or correcting a delivery would reopen a disabled person's pledge, it's canceled instead.
- Withdrawing an invitation takes the person off People and ends their link. They can still join with the same address, as a member.

### Gifts
- A gift's time of arrival is to the minute, and is 00:00 if it was saved without one. Both forms that add a gift offer the time at which they were opened, and name each meal on the day of arrival that needs the ingredient and was served before the time given.
- A gift that's recorded late first makes up what the served meals lacked since it arrived. If it came at or before a count, it adds nothing after that count, though it still settles its pledge. The forms that add or correct a gift say so before saving.
- If a correction writes more off, what's left goes by the corrected amount, dates and time. Those can be corrected even if a served meal is then short.
- A gift is finished once nothing is left of it, or two weeks after its use-by date. The store then lists it only with "Show finished gifts too", which shows every gift, latest first.
- No giver's name is shown with what's in the store.

### Counts
- A sheet counts one ingredient or many at one time, and is saved whole or not at all. Skipped ingredients stay as they are, and a sheet that skips them all is refused.
- An ingredient's count is "none left", or up to 200 lines, each an amount and a use-by date. A date before the day of the count is refused, since spoiled food isn't counted.
- A count's time is to the minute, and the sheet offers the time at which it was opened. Within a minute, gifts come first, then meals, then the count.
- The sheet shows what's expected at its time, by use-by date, without spoiled food or pledges. "As expected" fills in those lines, which then stay as they are if the time is changed. More than 100,000 with one date takes several lines.
- The sheet names that day's later meals that need the ingredient, served by now or not, and says to include what has been taken out for them.
- A sheet that's begun is kept on the device until it's saved or canceled. Removing an ingredient's last line there skips it, while in a correction that means none left.
- When a sheet asks which time to use, it names the gifts, meals and freezings since its minute, and says that the lines must include the frozen food. The storekeeper keeps the sheet's time, takes the minute in which they answer, or goes back.
- If that list has changed by the time of the answer, nothing is saved, and the sheet asks again. But if nothing is left to ask about, the count is saved with the time that was chosen.
- Nothing is left of the gifts and counts before a count, spoiled or not, so no more can be written off them. They can still be corrected or deleted.
- The store lists each line of an ingredient's latest count as it does a gift, with the time of the count, and it's written off in the same way. Earlier counts are only under Past counts.
- Past counts lists an ingredient's counts, latest first, with what was expected, what was found and the difference. What was expected goes by the records as they now stand, and what was found is before any write-off.
- A count's time, lines and write-offs are corrected by the same rules as a new one's, but with no question about its time. No line may be less than what's written off it, and removing a line takes its write-off with it.
- Deleting a count asks first, and leaves everything as if it had never been made, so its write-offs go too.

### Freezing
- Part or all of what's left of a gift or a line can be frozen. The form offers what's spare, or all that's left if nothing is, and warns if the food is past its date. Freezing changes nothing that a served meal had.
- Each freezing has a row of its own in the store, marked "Frozen". It can be written off, corrected or undone, but not frozen again. The rest keeps its date, and more of that can be frozen.
- A freezing's amount, date and write-off are corrected from its row, finished or not, by the rules for correcting a gift. The result is as if it had first been entered that way. Its corrected date has to be later than the food's own, even if that has been moved past it.
- A freezing's amount can rise only by what's left unfrozen. It can't rise at all if a meal that needs the ingredient was served after the food's own date and by the time that the freezing was entered.
- Undoing a freezing asks first, and leaves everything as if the food had never been frozen, even if a served meal is then short. What was written off it stays written off, now from its gift or its line.
- Correcting a gift or a line leaves its freezings' amounts and dates as they are. Its amount can't go below what's frozen and written off, so the freezing has to be corrected or undone first. Deleting a gift or a count takes its freezings with it.
- A count replaces frozen food even if it's dated before the freezing, and the sheet expects that food under its new date.
- Once they're replaced, a gift's freezings are listed with the finished gifts. An earlier count's aren't listed, so to be rid of one, remove its line and add it again.
