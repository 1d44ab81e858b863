# Notes

## Rules that must always hold
1. An item found before my journey began is never offered as mine.
2. An item is promised to at most one claim, and a claim is promised at most one item.
3. A detail marked for proving ownership never appears in a message to a claimant.
4. A decision that the screen reports is never lost, and no slip or message goes out for a decision that wasn't saved.
5. My item is forwarded to the station that I chose.
6. An item of the kind I lost, found later on the cars I rode in, is offered, whichever service they had gone on to run, and whichever half of the train they were.
7. A paper in the outbox is never replaced by another decision's.
8. Staff can always tell where to send a message.
9. An item that's been handed over is never offered, promised or handed over again.
10. I'm told that my item has arrived only when it's recorded at the station that I chose.
11. My item stays promised to me when I change my station, and I get no apology for it.
12. Whenever my promise's station is changed, I'm sent a message about it.
13. After I change my station, nothing in the outbox tells me to come before my item's arrival there is recorded. Keeping a marked detail out (rule 3) comes first, so a message may lose "Please wait" and still name the station. The clerk is warned of that before sending it.
14. An item of my kind that's found where I got on, changed or got off, within a day after I may have been there, is offered, unless it was found before my journey began.
15. Undoing a rejection changes that pair alone.

## Other rules
- A journey begins at the earliest time that the passenger gave, or when the first train that fits leaves, if that's later.
- A train fits a journey if it left within 20 minutes of the time given, and a change may take up to an hour. A leg that isn't in the workings is allowed three hours.
- A passenger who stays in their seat needn't name the station where their cars took another service's name. One such renaming in a leg is followed, if the cars leave within an hour and don't come back through where the passenger got on.
- Both sets of a coupled train are followed, since a passenger won't know which they sat in.
- Only items of the same kind are paired. Common plurals and synonyms, "back pack" and "backpack", and families of kinds, such as a rucksack and a bag, count as the same.
- A word of two letters or more is one with its plural, as a kind, as a shared word and in a question, so "CD" is "CDs". "Has", "was", "his", "its", "yes", "bus" and "gas" aren't plurals.
- A route scores 100 on the passenger's own train, 85 on its cars' next service and 5 less for each after that, down to 60. It scores 50 at a station where the passenger got on, changed or got off, and 25 at one where the cars called later. Where both apply, the better counts.
- A station counts from the first time that the passenger may have been there, or their cars called, until 24 hours after the last. Cars are followed on services that leave within a day after the passenger got off.
- A passenger may have been at a station until the last train that fits arrived or left, and at the first one until the latest time that they gave, if that's later. If no train fits a leg, they may have set out on it as late as a train could have fitted, and arrived three hours after that.
- Each shared word adds about 10 for each time that it halves the items of that kind. Marked details count too.
- An item from a later station needs a shared word. One with no route is offered only if at most three items fit the description as well or better.
- A service's name means its nearest run, among those that leave within six hours or arrived in the last eighteen, or the first to leave if several are as near. It also means every run of that name whose times, from first call to last, overlap or touch that run's. The item counts as found on each, and a pair appears once, with its best route. If no run is near, the name is taken as a set's, and failing that the item counts as found at its station.
- An item isn't offered if all the runs that its service's name means had ended before the journey began, even if it was logged afterwards. The exception is cars that the passenger may have ridden, since a train that fits can be over before the time that they gave.
- Whether a claim is unmatched goes by all its pairs, and not only those that `/` shows. On that tab `/` finds a claim's id or a passenger's name.
- If the tabs' titles don't fit on the screen, their keys' numbers are left out before their counts are.
- A hold doesn't reserve the item. A held or rejected pair stays so until it's put back, and a held one is hidden while its item or claim is promised.
- `u` undoes the clerk's last rejection in the queue until their next decision, and on the Held tab only as the very next key, even if the other key did nothing. A held pair is then held again, with its question, and nothing is sent. That's so even if its item or claim has since been promised. A pair that's put back from the Rejected tab goes to the queue.
- An undo that's refused can be tried again, while the pair is still rejected.
- The marked details of every item and claim on the lists are kept out of every message, even from the line with the claimant's address or station. The clerk is warned of that before sending.
- A marked detail is matched whatever its case, accents, spaces and punctuation, even inside a longer word. One of up to three plain letters or digits has to be whole words, so "red" isn't in "hundred". Punctuation alone, such as "-", marks nothing, but a symbol such as "∞" or "+" is a detail.
- A question is also refused if it has a word, a phrase, an initial or a symbol from the marked details of the claim, or of any item that's offered to it, held or rejected, unless that's in the pair's open details too. "Grey hound" counts as "greyhound". Small words such as "as" don't count, unless they stand out in capitals, and nor do "a" and "I" by themselves.
- The program's own wording never describes the item to a claimant. A slip has its open details, but not its marked ones.
- Marking a detail doesn't change messages that are already in the outbox.
- A question's box closes once the question is saved, even if its papers can't be written, and the notice is on the main screen. It also closes if a save fails and the program can't tell whether it took effect. Otherwise a refused question stays in the box.
- Papers are written once, so staff can remove those that they've dealt with. After a crash, the last decision's may be written again, under the same number.
- A decisions.json whose papers are still to be written is also behind if the outbox has another decision's paper under one of their numbers.
- Only a file that's named like a paper counts as one, so staff can keep others in the outbox.
- An envelope is written before its message and removed after it. Papers that were saved, but not written, before there were envelopes take their address from the message, or else from the claim that it names. If it names none, they get no envelope.
- An outbox that can't be read stops work, since it may have papers that decisions.json lacks. One that's missing, or isn't a folder, has no papers, and work goes on.
- A promise begins Ready if its item is kept at the chosen station. Otherwise it begins In transit, and its message asks the claimant to wait. Promises that were saved before there were stages go by their slips in the same way.
- The Promised tab has the latest promise first, and a new slip doesn't move its row. Collected rows come last, in the same order, and aren't counted.
- An arrival at the chosen station, even one that isn't in the workings, makes the promise Ready, with a message and no slip. One at any other station in the workings makes a new slip and no message. That spells the name as the earliest service to call there does, and the older slip stays in the outbox.
- A refused station stays in its box, unless the promise has changed or one of its rows has left the lists. The box closes once the arrival is saved, or may have been, as a question's does.
- An arrival needs a promise In transit, and a handover or an `x` a Ready one. All three need the item's and the claim's rows, and take the next paper number.
- Editing a claim doesn't change its promise's station. Only `s` does, and from then on arrivals, the counter and withdrawals go by the new one.
- A change of station needs both rows, and a claim that gives another station, not just another spelling. It takes the next paper number, and may be made In transit or Ready, any number of times.
- Its slip runs from where the item is kept to the new station, and ends "Replaces slip N." All the promise's earlier slips, messages and envelopes leave the outbox. The slip and the message spell the station as the claim does. The message asks the claimant to wait.
- After a change of station, a promise is In transit until an arrival at the new one is recorded. If the item was last recorded there, the slip's "To:" line ends "(if it's here, record its arrival)", and cancelling that slip while In transit ends "If it has left STATION, return it there." A promise that an older program's change made Ready stays so.
- Collected is final. The promise can't be withdrawn, its station can't be changed, and its claim stays settled.
- A withdrawal tells the claimant and the station, and only then can the item be promised again. It cancels the promise's latest slip. A Ready item stays where it is, and one In transit goes back to where that slip began. `x` at the counter is a withdrawal that also rejects the pair. That pair may be put back like any other, and its promise stays withdrawn.
- A withdrawal takes all its promise's papers out of the outbox, with those from arrivals and changes of station, if they're still there.
- Every later message about a promise, and any envelope, has the address that the promise went to, even if the claim's has changed.
- An item is kept where it last arrived, even after its promise ends, while its station in items.csv is what it was at that arrival. Another spelling of the same name isn't a change. Its card, a new promise and a change of station go by that, as it stands when the decision is saved. Offers, scores and explanations go by items.csv alone.
- A program from before there were stages refuses a decisions.json that this one has saved, since it would forget what's been collected. One from before a change of station always waited for an arrival refuses it while it has any promise.
- If the lists have been edited since they were last read, a decision is refused and the queue is refreshed. A list with a bad row is refused whole, with the line's number.
- If another clerk has changed what's decided about a pair since it was last read, a decision on that pair is refused too, and the queue is refreshed.
- A clerk waits up to five seconds for a turn at the folder. After that the decision is refused, and can be made again.
- Ids ignore case. Decisions are kept by id, even after a row is removed, so an id shouldn't be used again.
- Times are the station clock's, with no zone and no allowance for the clocks changing.
