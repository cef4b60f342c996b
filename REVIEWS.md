# Reviews

## 2027-01-09, after freezing was added (5a53bbd)

The examples start as the ticket's cases do, at 09:00 on Monday 1 March. 20 L of milk is to be used by 3 March, Tuesday's lunch needs 8 L, and Friday's 10 L.

### Bug: putting a freezing right counts eaten food again
README.md's way to change a freezing's date or amount, or to take back a write-off from it, is to undo it and freeze it again. There's no other.

- **Input.** Also plan a lunch of 10 L for Sunday 7 March, and freeze 12 L until 31 May. On Saturday the store rightly has 2 L frozen, and Sunday is 8 L short. The label turns out to say 30 April, so the storekeeper presses "Undo the freezing", and then "Freeze", with the 12 L that it offers and 30 April.
- **Right answer.** 2 L frozen until 30 April, and Sunday still 8 L short, since Friday's lunch ate the other 10 L. SPEC.md says that no quantity is counted twice, and rule 2 in NOTES.md adds "even after the first has been served".
- **What it did.** The store has 12 L frozen, with 10 L reserved for Sunday. The list of needs has no gap, so nobody is asked to bring milk, and Friday's page says that it lacked 10 L. The form only warns "This is past its date. Only go on if it was frozen in time", which it was.

Counted milk does the same, and so does taking back a mistaken write-off of 2 L from the frozen row. Each step follows its own line in NOTES.md, but together they break rule 2.

It can also go wrong before the old date. Freeze all 20 L on Monday, and record 9 L more, to be used by 6 March. After Tuesday's lunch there's 1 L fresh and 20 L frozen. Undo the freezing, and freezing those 20 L again is refused with "Only 12 L of this is left". The store now has 9 L of fresh milk, 8 L of which has been drunk.

### For the owner to decide
Each of these was seen. All but the last follow from something that README.md or NOTES.md says.
1. **A freezing that's entered late hides a gap too.** 12 L goes in the freezer on Monday, Friday's lunch uses 10 L of it, and it's entered on Saturday. The store then has all 12 L, and a Sunday lunch of 10 L looks covered. The form has no way to say when the food was frozen.
2. **Long-spoiled food can be frozen.** The milk was frozen 200 days later, and was back in the store until 2028. This is the open question in NOTES.md.
3. **A count that's saved after a freezing, but dated before it, drops the freezing without asking.** Open the sheet at 09:00 and press "As expected". Someone freezes 12 L at 09:05. Saving the sheet then leaves 20 L to be used by 3 March, and Friday is 10 L short again.
4. **The form that corrects a count doesn't show what's frozen.** Removing a frozen line and adding it again loses its freezing, with no question asked.
5. **A write-off comes back if a count is dated before it.** Write off 12 L of frozen milk at 09:00, and then save the count from 08:00. The 12 L is in the store again, and Friday's gap is hidden.
6. **Anyone can join and hide a gap.** A new account's pledge of 100,000 L took milk off the list of needs.
7. **A pledged gift that's recorded as unpledged counts twice.** A pledge of 5 L, recorded in that way, closed Friday's gap of 10 L.
8. **Setting the server's clock back brings served food back.** Moved from Wednesday to Monday, the store went from 12 L to 20 L.
9. **A coordinator who sends an invitation again takes away its role.** Someone whom an admin had invited as a storekeeper became a member, which is the only role on a coordinator's form. NOTES.md leaves roles to admins.

### A claim that says too little
The claims allow a pledge to be counted twice. In a scratch copy, `as_supplies` added each pledge a second time with `freezing: 0`, and `stet prove --thorough` still passed with all 182 claims. The committed code counts each pledge once.

### What else was tried, and held
- 5,400 random steps on gifts, counts, meals, freezings, undoing, write-offs and corrections in the built server, with dates from the year 0 to 9999 and amounts from 0.01 to 100,000. Nothing panicked, no freezing or write-off changed a served meal, and an undo straight after a freezing put the store back as it was.
- A stranger, a request from another site, eight freezings of one row at once, and a restart after a kill. With the journal cut short, the server refuses to start, and says why.
- On the page: a lost reply, a reload with a form open, a form whose row someone else changed, amounts such as "1,5", "1,500" and "੧੨", and the store and the Freeze form on a phone.

Not tried: data from an earlier release, real mail, or a kitchen larger than the one in test/large_kitchen.py.
