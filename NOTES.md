# Notes

## Rules that must always hold
1. An item found before my journey began is never offered as mine.
2. An item is promised to at most one claim, and a claim is promised at most one item.
3. A detail marked for proving ownership never appears in a message to a claimant.
4. A decision that the screen reports is never lost, and no slip or message goes out for a decision that wasn't saved.
5. My item is forwarded to the station that I chose.
6. An item of the kind I lost, found later on the cars I rode in, is offered, whichever service they had gone on to run, and whichever half of the train they were, unless it was found before my journey began.
7. A paper in the outbox is never replaced by another decision's.
8. Staff can always tell where to send a message.
9. An item that's been handed over is never offered, promised or handed over again.
10. I'm told that my item has arrived only when it's recorded at the station that I chose.
11. My item stays promised to me when I change my station, and I get no apology for it.
12. Whenever my promise's station is changed, I'm sent a message about it.
13. After I change my station, nothing in the outbox tells me to come before my item's arrival there is recorded. Keeping a marked detail out (rule 3) comes first, so a message may lose "Please wait" and still name the station. The clerk is warned of that before sending it.
14. An item of my kind that's found where I got on, changed or got off, within a day after I may have been there, is offered, unless it was found before my journey began.
15. Undoing a rejection changes that pair alone.

## Other rules
These are the ones that neither SPEC.md nor README.md gives.

### Journeys and offers
- A journey begins at the earliest time that the passenger gave, or when the first train that fits leaves, if that's later. A train fits if it left within 20 minutes of the time given, and a change may take up to an hour. A leg that isn't in the workings is allowed three hours. Times are the station clock's, with no zone and no allowance for the clocks changing.
- A passenger needn't name the station where their cars took another service's name. One such renaming in a leg is followed, if the cars leave within an hour and don't come back through where the passenger got on.
- A service's name means its nearest run, among those that leave within six hours or arrived in the last eighteen, or the first to leave if several are as near. It also means every run of that name whose times overlap or touch that run's, and a pair appears once, with its best route. If no run is near, the name is taken as a set's, and failing that the item counts as found at its station. If all the runs had ended before the journey began, the item isn't offered, unless the passenger may have ridden in its cars.
- A station counts from the first time that the passenger may have been there, or their cars called, until 24 hours after the last. The passenger may have been there until the last train that fits arrived or left, and at the first station until the latest time that they gave, if that's later. If no train fits a leg, they may have set out as late as one could have fitted. Cars are followed on services that leave within a day after the passenger got off.
- An item is paired only with a claim whose kind shares a word or a listed family with its own, as a rucksack does with a bag. "Back pack" is "backpack". A word of two letters or more is one with its plural, wherever words are compared, but "has", "was", "his", "its", "yes", "bus" and "gas" aren't plurals.
- A route scores 100 on the passenger's own train, 85 on its cars' next service and 5 less for each after that, down to 60. It scores 50 at the passenger's own station, or else 25 at one where the cars called later, where the pair also needs a shared word. Each shared word, marked or not, adds about 10 for each time that it halves the items of that kind.

### Decisions
- A hold doesn't reserve the item. A held or rejected pair stays so until it's put back or decided again, and a held one is hidden while its item or claim is promised. A pair that's put back from the Rejected tab goes to the queue, even if it was once held.
- A rejection can be undone until the clerk's next decision, and on the Held tab only by the very next key, even if another key did nothing. A pair that was held is held again with its question, even if its item or claim has since been promised. An undo that's refused can be tried again, while the pair is still rejected.
- An arrival, a change of station, a handover and an `x` each need the item's and the claim's rows, and take the next paper number.
- An arrival has to be at the chosen station or at one in the workings. A new slip spells the name as the earliest service to call there does, and the older slip stays in the outbox.
- An item is kept where it last arrived, even after its promise ends, while its station in items.csv is what it was at that arrival, however that's spelled. Its card and its next slip go by that, as it stands when the decision is saved. Offers, scores and explanations go by items.csv alone, and an edit there doesn't stop an item being Ready.
- A change of station needs a claim that gives another station, and not just another spelling. It may be made any number of times, and its papers spell the station as the claim does. Its slip ends "Replaces slip N." If the item was last recorded at the new station, the slip's "To:" line ends "(if it's here, record its arrival)".
- A withdrawal, or an `x`, tells the claimant, cancels the promise's latest slip and takes all the promise's papers out of the outbox. A Ready item stays where it is. One that's In transit goes back to where that slip began, and if that's the chosen station, the cancellation ends "If it has left STATION, return it there."
- A decision is refused, and the queue is refreshed, if the lists have been edited or another clerk has changed that pair since they were last read. It's also refused after five seconds' wait for a turn at the folder, and can be made again.
- Ids ignore case. Decisions are kept by id, even after a row is removed, so an id shouldn't be used again. A list with a bad row is refused whole, with the line's number.

### Marked details
- Punctuation alone, such as "-", marks nothing, but a symbol such as "∞" or "+" is a detail. One of up to three plain letters or digits has to be whole words, so "red" isn't in "hundred".
- A question that has a marked detail is refused, and not sent without it. So is one with a word, a phrase, an initial or a symbol from the marked details of the claim, or of any item that's offered to it, held or rejected, unless that's in the pair's open details too. "Grey hound" counts as "greyhound". Small words such as "as" don't count, unless they stand out in capitals, and nor do "a" and "I" by themselves.
- The program's own wording never describes the item to a claimant. A slip has its open details, but not its marked ones.

### The outbox
- Papers are written once, so staff can remove those that they've dealt with. After a crash, the last decision's may be written again, under the same number. If the outbox has another decision's paper under that number, decisions.json is behind.
- Only a file that's named like a paper counts as one, so staff can keep others in the outbox. An outbox that can't be read stops work. One that's missing, or isn't a folder, has no papers.
- An envelope is written before its message and removed after it. An unwritten message that was saved without its address takes it from its own lines, or else from the claim that it names. If it names none, it gets no envelope.

### The screen
- A question's or an arrival's box closes once it's saved, or may have been, even if its papers can't be written, and the notice is on the main screen. What's refused stays in the box, unless its pair has gone, its promise has changed, or one of its rows has left the lists.
- The Promised tab has the latest promise first, and a new slip doesn't move its row. Collected rows come last, in the same order, and aren't counted.
- Whether a claim is unmatched goes by all its pairs, and not only those that `/` shows. On that tab `/` finds a claim's id or a passenger's name.
- If the tabs' titles don't fit, their keys' numbers are left out before their counts are.
