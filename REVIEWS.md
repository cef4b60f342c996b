# Reviews

## 2027-01-09, after freezing was added (5a53bbd)

The examples start as the ticket's cases do, at 09:00 on Monday 1 March. 20 L of milk is to be used by 3 March, Tuesday's lunch needs 8 L, and Friday's 10 L.

### Bug: putting a freezing right counts eaten food again
README.md's way to change a freezing's date or amount, or to take back a write-off from it, is to undo it and freeze it again. There's no other.

- **Input.** Also plan a lunch of 10 L for Sunday 7 March, and freeze 12 L until 31 May. On Saturday the store rightly has 2 L frozen, and Sunday is 8 L short. The label turns out to say 30 April, so the storekeeper presses "Undo the freezing", and then "Freeze", with the 12 L that it offers and 30 April.
- **Right answer.** 2 L frozen until 30 April, and Sunday still 8 L short, since Friday's lunch ate the other 10 L. SPEC.md says that no quantity is counted twice, and rule 2 in NOTES.md adds "even after the first has been served".
- **What it did.** The store has 12 L frozen, with 10 L reserved for Sunday. The list of needs has no gap, so nobody is asked to bring milk, and Friday's page says that it lacked 10 L. The form only warns "This is past its date. Only go on if it was frozen in time", which it was.

Counted milk does the same, and so does taking back a mistaken write-off of 2 L from the frozen row. Each step follows its own line in NOTES.md, but together they break rule 2.

It can also go wrong before the old date. Freeze all 20 L on Monday, and record 9 L more, to be used by 6 March. After Tuesday's lunch there's 1 L fresh and 20 L frozen. Undo the freezing, and freezing those 20 L again is refused with "Only 12 L of this is left". The store now has 9 L of fresh milk, 8 L of which has been drunk.

### For the owner to decide
Each of these was seen. All but the last follow from something that README.md or NOTES.md says.
1. **A freezing that's entered late hides a gap too.** 12 L goes in the freezer on Monday, Friday's lunch uses 10 L of it, and it's entered on Saturday. The store then has all 12 L, and a Sunday lunch of 10 L looks covered. The form has no way to say when the food was frozen.
2. **Long-spoiled food can be frozen.** The milk was frozen 200 days later, and was back in the store until 2028. This is the open question in NOTES.md.
3. **A count that's saved after a freezing, but dated before it, drops the freezing without asking.** Open the sheet at 09:00 and press "As expected". Someone freezes 12 L at 09:05. Saving the sheet then leaves 20 L to be used by 3 March, and Friday is 10 L short again.
4. **The form that corrects a count doesn't show what's frozen.** Removing a frozen line and adding it again loses its freezing, with no question asked.
5. **A write-off comes back if a count is dated before it.** Write off 12 L of frozen milk at 09:00, and then save the count from 08:00. The 12 L is in the store again, and Friday's gap is hidden.
6. **Anyone can join and hide a gap.** A new account's pledge of 100,000 L took milk off the list of needs.
7. **A pledged gift that's recorded as unpledged counts twice.** A pledge of 5 L, recorded in that way, closed Friday's gap of 10 L.
8. **Setting the server's clock back brings served food back.** Moved from Wednesday to Monday, the store went from 12 L to 20 L.
9. **A coordinator who sends an invitation again takes away its role.** Someone whom an admin had invited as a storekeeper became a member, which is the only role on a coordinator's form. NOTES.md leaves roles to admins.

### A claim that says too little
The claims allow a pledge to be counted twice. In a scratch copy, `as_supplies` added each pledge a second time with `freezing: 0`, and `stet prove --thorough` still passed with all 182 claims. The committed code counts each pledge once.

### What else was tried, and held
- 5,400 random steps on gifts, counts, meals, freezings, undoing, write-offs and corrections in the built server, with dates from the year 0 to 9999 and amounts from 0.01 to 100,000. Nothing panicked, no freezing or write-off changed a served meal, and an undo straight after a freezing put the store back as it was.
- A stranger, a request from another site, eight freezings of one row at once, and a restart after a kill. With the journal cut short, the server refuses to start, and says why.
- On the page: a lost reply, a reload with a form open, a form whose row someone else changed, amounts such as "1,5", "1,500" and "੧੨", and the store and the Freeze form on a phone.

Not tried: data from an earlier release, real mail, or a kitchen larger than the one in test/large_kitchen.py.

## 2027-01-09, a second look at the same code (52bc6a1)

This looked where the review above didn't: upgrades, mail, accounts, the sheet for a count, and a larger kitchen. It found one small bug. The one above is the worse of the two, and isn't fixed yet.

The examples start at 09:00 on Monday 1 March, with an empty store. Tuesday's lunch needs 8 L of milk, and Friday's 10 L.

### Bug: a far date on the count sheet makes the page panic
- **Input.** On "Count the shelves", press "Count" for atta and enter 14. Then set "Counted on" to 31 December 9999, as someone might who meant it as the use-by date of food that keeps. That's an unlikely slip.
- **Right answer.** The sheet stays, and saving it is refused with "That's still to come", by rule 10 in NOTES.md. That's what happens with 1 January 9999.
- **What it did.** The page panicked as soon as the date was entered, with "the server's dates are nowhere near the year 9999". It also panics if the date is entered first, and "Count" is pressed next.

### For the owner to decide
Each of these was seen. The first two count food twice with no warning on any screen.
1. **A gift that arrives during a count is counted twice.** Open the sheet at 09:00. At 09:10, 10 L comes and is recorded, which leaves Friday 8 L short. At 09:20 the storekeeper finds those 10 L, and saves the sheet with the time that it offered. The store then has 20 L, and Friday's gap is gone. The sheet says only "Nothing is expected", and README.md doesn't give this limit.
2. **So is pledged food that's counted before it's received.** A pledge of 10 L is on the shelf and is counted at 09:00, which hides Friday's gap of 8 L. Receiving it at 09:10, with the time that's offered, leaves 20 L in the store. README.md gives this limit, but the sheet doesn't say that a pledge is awaited, as the form for a gift does.
3. **A sheet that's left open keeps its old time, even if it's blank.** With 18 L in the store, open it on Monday, and count 10 L on Tuesday afternoon. The count is saved as Monday's, so Tuesday's lunch is taken off again. The store then has 2 L, and members are asked for 8 L that isn't needed.
4. **While the clock waits for a new time zone, gifts after a count are lost from the store.** Plan a meal, change the zone from UTC to Vancouver, and count the milk as none left. The clock stands still for eight hours, so 10 L that comes five hours later can only be given the count's own minute, and adds nothing. The form says to change the time, but a later one is still to come.
5. **The amount on an open Freeze form can change, and is saved without a question.** With 20 L to be used by 3 March, it offers 12 L. A coordinator then plans 12 L for Wednesday, the field turns to 20, and "Freeze it" freezes all 20 L. Putting that right means undoing the freezing.
6. **A false pledge can't be traced if two people have the same name.** Deliveries shows just the name, and People shows no pledges. Disabling the wrong one cancels their pledges for good.
7. **Gaps on the same day aren't in the order of their meals.** Atta for dinner at 19:00 is listed above milk for lunch at 12:00, and both say only "today". README.md says that the earliest gap is on top.
8. **A giver isn't told that their pledge is no longer needed.** After 50 L came in, a pledge of 8 L still said only "Due today".
9. **A meal's page doesn't tell the cooks that its food is frozen.** It says "10 L with use-by Wed, Mar 31", so nothing prompts them to thaw it.

### What else was tried, and held
- Data from five earlier releases, back to the first: 20 kitchens, each with about 180 random changes. After the upgrade, the needs, meals, store, pledges and people were the same, and further changes outlasted a restart. A pledge of someone whom an earlier release disabled still hid a gap, until README.md's remedy cleared it.
- Mail through a local SMTP relay, with refused, deferred and stalled addresses among good ones, and a restart while the relay was down. A link worked once, and neither joining nor an invitation took over an account.
- Two admins demoting each other at once, 30 times. One was always left.
- 40 ingredients, 7,320 meals, 60,000 gifts and five years of daily counts. The slowest call that was timed took about a second.
- On the page: a shared browser after a sign-out, a storekeeper who is demoted or disabled with names on the screen, a part delivery on a bad network, double clicks, ingredients named in Gurmukhi, and browsers set to five other languages.

Not tried: mail over TLS, or backups, since `stet deploy docker` needs a tool that wasn't installed.
