# Notes

## Open questions
- Should frozen food feed a meal that only later turns out to have been served after the food's own date and before the freezing was entered? That happens if the meal is recorded late, or if the food's own date is corrected to before it. It doesn't feed it, since saved freezings keep their answers, and a gift can be corrected even if a served meal is then short. That meal shows as short, and if it did have the frozen food, the store is too high until the shelves are counted.

## Rules that must always hold
Each role may do all that the one before it may.

| Who | Sees | Does |
|-|-|-|
| A visitor | The sign-in form | Joins, as a member |
| A member | What's needed, the meals, and their own pledges | Makes, changes and cancels their own pledges |
| A storekeeper | The store, its counts, what's frozen, and the awaited pledges with their givers' names | Records what arrives, counts the shelves, corrects both and writes food off. Freezes food, and corrects or undoes that. Cancels a pledge that won't come |
| A coordinator | Everyone's accounts | Plans meals, and keeps the ingredients and the kitchen's settings. Invites people, and disables those of a lower role |
| An admin | | Gives out roles |

1. A gift counts only toward meals that are served at or after its time of arrival, up to the end of its use-by date.
2. No quantity is counted twice. What one meal is given, no other meal is, even after the first has been served. What has arrived of a pledge no longer counts as pledged.
3. A pledge stops counting once its day is over, or it's canceled. No awaited pledge counts toward a served meal, in a preview either.
4. Earlier meals are supplied first, and each takes what will spoil soonest. What's left is carried forward.
5. A gap is real: a meal is only short if everything that it could use has gone to it or to an earlier meal.
6. A member never learns another giver's name.
7. Nobody's giving is ranked or added up. Pledges are listed by date.
8. Nobody pledges from someone else's account. Only its giver changes a pledge's amount or date.
9. Only storekeepers and those above them change the store, and only coordinators and admins change meals, ingredients and settings.
10. A meal whose day has passed can't be deleted or moved to another day, since its food would be counted again. No meal or pledge is put on a day that has passed, and no gift arrives and no count is made at a time that's still to come. Neither a change of time zone nor the end of summer time takes the kitchen's clock back.
11. An ingredient that a meal, a pledge, a gift or a count names can't be removed, and its unit can't change.
12. Once someone is disabled, nothing that was awaited from them counts toward any meal. The exception is someone who was disabled by an earlier release: their pledges stay as they are.
13. After a count, meals have only what it found, what came later and what's pledged. No change to anything before it alters that.
14. Counted food never feeds a meal that's served before its count, or after its use-by date.
15. Only storekeepers and those above them see or change counts, or see the gifts and freezings that a sheet asks about. Members see only their effect on meals and needs.
16. Frozen food feeds no meal after its new date, which is its use-by date in rules 1 and 14. It's still part of its gift or its line of a count, so rules 2 and 13 cover it too, however a freezing is entered or put right.
17. Only storekeepers and those above them freeze food, correct or undo that, or see what's frozen.
18. On the list of needs, no ingredient is above one that runs short at an earlier meal.

## Other rules
- The kitchen's time zone is UTC until a coordinator sets it. README.md says what its clock does when local time changes.
- A meal is served once its serving time comes. Its gaps and totals then leave the list of needs, and its share is no longer left in the store or open to a write-off. Its own page still shows what it lacked. If it used more or less, or was served at another time, a coordinator corrects that, and the store follows.
- Today's meals can be planned, moved and deleted until midnight, even once they're served, since one may have been called off.
- Meals on the same day are supplied in the order of their serving times, and then in the order that they were planned.
- The short ingredients are listed by the day and then the serving time of their first gap. Ties go by name.
- Of two supplies that spoil on the same day, one that's in the store is used before one that's pledged. Otherwise it's the one that arrives first, and then the one that was recorded first. Counted food arrived at the time of its count, in the order of its lines.
- Until it arrives, a pledge counts from its date, which has no time, for as many days as the coordinator says that the ingredient usually keeps. Then its real use-by date takes over.
- Someone may pledge more than is needed, but only after they've been told how much is extra, and have said that they'll bring it anyway. They're asked again if they then change the amount or the day.
- Storekeepers and those above them see the name on a pledge that's still awaited, since they have to match it to a delivery. No name is shown with what's in the store.
- If less arrives than was pledged, the rest stops counting, unless the storekeeper says that it's still coming.
- Deleting the record of a delivery puts that much of its pledge back, less any extra that other deliveries brought. What another delivery's record says isn't coming stays uncounted, and a canceled pledge stays canceled. So if 4 kg and then 1 kg of a 10 kg pledge came, with the rest said not to be coming, deleting the 4 kg record makes 4 kg awaited again, and not 9 kg.
- Correcting a delivery's amount doesn't reopen a closed pledge. Nor does lowering the delivery that closed it bring back any more, once it has been reopened. To say that the rest is coming after all, delete that record and receive it again.
- An overdue pledge can still be received, and counts again if its giver chooses a new date.
- Disabling someone cancels all that's awaited from them, overdue or not, in the same step, and the page says so and asks first. What has arrived stays in the store. If the disabling is refused, nothing is canceled, and enabling them brings no pledge back.
- If deleting or correcting the record of a delivery would reopen a disabled person's pledge, it's canceled instead.
- A gift's time of arrival is to the minute. Both forms that add one offer the time at which they were opened, and name each meal on the day of arrival that needs the ingredient and was served before the time given. Gifts that were saved without a time arrived at 00:00.
- A gift that's recorded late first makes up what the served meals lacked since it arrived. If it came at or before a count, it adds nothing after that count, though it still settles its pledge. The forms that add or correct a gift say so before saving.
- Only what's left of a gift can be written off, and that goes for a correction too. If the amount, the dates or the time are corrected with it, what's left goes by the new ones. A wrong amount, date or time can be corrected even if a served meal is then short.
- A gift is finished once nothing is left of it, or two weeks after its use-by date. The store then lists it only with "Show finished gifts too", which shows every gift, latest first.
- Meals and pledges are at most a year ahead. An amount has up to two decimal places, and is at most 100,000.
- No date in any form crashes the page. A date that a form suggests is never later than 31 December 9999.
- Forms show an amount as it would be typed: 45, and not 45.00.
- Each repeat of a meal is changed by itself, but a meal can be deleted together with its later repeats.
- A member's name is whatever they gave when they joined, so two can have the same one.
- No two ingredients have the same name, even in different capitals.

### Counts
- A sheet counts one ingredient or many at one time, and is saved whole or not at all. Skipped ingredients stay as they are, and a sheet that skips them all is refused.
- An ingredient's count is "none left", or up to 200 lines, each an amount and a use-by date. A date before the day of the count is refused, since spoiled food isn't counted.
- A count's time is to the minute, and the sheet offers the time at which it was opened. An ingredient can't have two counts at the same minute.
- A count replaces all of the ingredient that was in the store at its time, spoiled or not, and changes no pledge. Within a minute, gifts come first, then meals, then the count.
- Saving a sheet asks first if, after the sheet's minute, a gift of an ingredient that it counts has arrived, a meal that needs one has been served, or some of one has been frozen. It names those, and says that the lines must include the frozen food. The storekeeper saves with the sheet's time, saves with the present time, or goes back. Either time is checked as usual. Correcting a count asks nothing.
- The present time is the minute in which that's chosen. If the list has changed by the time of either choice, nothing is saved, and the sheet asks again.
- The sheet shows what's expected at its time, by use-by date, without spoiled food or pledges. "As expected" fills in those lines, which then stay as they are if the time is changed. More than 100,000 with one date takes several lines.
- The sheet names that day's later meals that need the ingredient, served by now or not, and says to include what has been taken out for them.
- Nothing is left of the gifts and counts before a count, so no more can be written off them. They can still be corrected or deleted.
- The store lists each line of an ingredient's latest count as it does a gift, with the time of the count, and it's written off in the same way. Earlier counts are only under Past counts, so that years of them don't swamp the finished gifts.
- A sheet that's begun is kept on the device until it's saved or canceled. Removing an ingredient's last line there skips it, while in a correction that means none left.
- Past counts lists an ingredient's counts, latest first, with what was expected, what was found and the difference. What was expected goes by the records as they now stand, and what was found is before any write-off.
- A count's time, lines and write-offs are corrected by the same rules as a new one's, and no line may be less than what's written off it. Removing a line takes its write-off with it.
- Deleting a count asks first, and leaves everything as if it had never been made, so its write-offs go too.

### Freezing
- Part or all of what's left of a gift or a line can be frozen, until a date that's later than its own. The form offers what's spare, or all that's left if nothing is.
- Food that's past its date can still be frozen, with a warning, until a meal that needs the ingredient has been served after that date. Then it's refused, and has to be counted instead.
- Each freezing has a row of its own in the store, marked "Frozen". It can be written off, corrected or undone, but not frozen again. The rest keeps its date, and more of that can be frozen.
- Meals take frozen food as they do any other, and it arrived when its gift or its line did. Of two freezings of the same food with the same date, the earlier is used first.
- Freezing changes no pledge, and nothing that a served meal had. So frozen food never feeds a meal that was served after its old date, and by the time that the freezing was entered.
- A freezing's amount, date and write-off are corrected from its row, finished or not, by the rules for correcting a gift. The result is as if it had first been entered that way. Its amount can rise only by what's left unfrozen, and its corrected date has to be later than the food's own, even if that has been moved past it.
- A freezing's amount can't rise if a meal that needs the ingredient was served after the food's own date and by the time that the freezing was entered, since what that meal ate could be counted again. An earlier release let such freezings in, and correcting a meal or the food's own date can still make one.
- Undoing a freezing asks first, and leaves everything as if the food had never been frozen, even if a served meal is then short. What was written off it stays written off, now from its gift or its line, where a mistaken write-off can be corrected.
- Correcting a gift or a line leaves its freezings' amounts and dates as they are. Its amount can't go below what's frozen and written off, so the freezing has to be corrected or undone first. Deleting a gift or a count, or removing a line, takes its freezings with it.
- A count replaces frozen food along with the gift or the line that it's part of, even if it's dated before the freezing. The sheet expects that food under its new date, and what's counted has no mark.
- Once they're replaced, a gift's freezings are listed with the finished gifts. An earlier count's aren't listed, so to be rid of one, remove its line and add it again.
