# Reviews

## 2027-01-07, at 7afc3c0
I worked the built program in a terminal. Each case below starts from a fresh copy of sample/.

These went right: changing a station twice, after an arrival and back again; two clerks changing one promise, one of them through a link to the folder; an older decisions.json put in while running, and then the latest; 4,200 random actions by two clerks, with edits to the claims and resizing; pasted text and the mouse; marked words disguised by spaces, plurals, wide letters and invisible characters; a BOM, CRLF and the year 9999. Lists with a stray quote or comma, a repeated column or repeated rows were refused with their line, and an empty decisions.json was refused too. So was a decisions.json that's a link out of the folder. With 13,440 services, 3,200 items and 1,600 claims, which make 696,000 pairs, it opened in under 3 s, and a decision took under 1 s. I found no panic, no lost decision and no fault in `s`. I didn't try power cuts.

### Bugs, worst first
1. **An item is missed at the passenger's own station, though it would be offered at any other.** Add these to items.csv, and find C8, who rode 1A10 from Ashby at 08:05 on 5 January:

       I13,2027-01-06 09:00,,Ashby,umbrella,black; folding,
       I14,2027-01-06 09:00,,Dunmere,umbrella,black; folding,

   - Right: both are offered, "down the line". C8's cars called at Dunmere at 09:25 and at Ashby at 10:55, both less than a day before, and NOTES.md gives 25 at a station "where the cars called later, for a day".
   - Seen: I14 is offered at 42, and I13 isn't offered at all. Without I14, it's offered as "no route". If C8 gets on at Brook End instead (`08:20`, `Brook End; Carne`), I13 is offered at 42.
   - I13 is also missed if it's found at 07:50, less than a day after C8 got on there, for which NOTES.md gives 50. At 07:45 it's offered.
2. **"CDs" doesn't match "CD", so an item from the passenger's own train isn't offered.** Add this claim and this item:

       C20,X,x,2027-01-05,08:05,Ashby; Carne,CDs,,,Carne
       I20,2027-01-05 08:50,1A10,Carne,CD,,

   - Right: the pair is offered as "same train", by rule 6, since common plurals count as the same kind.
   - Seen: there's no pair, and C20 is under Unmatched, as "Nothing found".
3. **Gloves are paired with glasses.** Add the same two rows, with the kinds `pair of gloves` and `pair of glasses`.
   - Right: they aren't paired. NOTES.md says "Only items of the same kind are paired."
   - Seen: the glasses are C20's best offer, at 116. This only costs the clerk a rejection.

### Gaps for the owner to decide
Each follows the notes or a ticket, and could still hurt someone. I saw all of them.

1. **A passenger can be sent to a station that the item has left.** Confirm I6 for C3, from Carne to Elver, and suppose that it sets off. Change C3's send_to to Carne, and press `s` and `y`. It's Ready, and Ruth is told "Collect it from: Carne". The clerk is asked to check first, but can't answer that it's gone. This is NOTES.md's open question. Withdrawing and confirming again does the same with no warning, and says "It is waiting at the station that you chose."
2. **A Ready item can't be recorded as somewhere else.** `a` is refused in the case above, so an item that turns up at Elver can't be sent back without an apology or another change of station. Editing items.csv doesn't help. Confirm I6, record its arrival at Elver, and change its station to Ashby. It stays Ready, and is handed over "at Elver" while its card says "Kept at Ashby".
3. **An old arrival comes back when an item returns to its first station.** Confirm I6, record its arrival at Elver, press `g` and `x`, and put the pair back. Change its station to Elver and reload, and then to Carne and reload. Confirm it again. Ruth is told that it's waiting at Elver, though staff last said Carne, and the slip doesn't forward it.
4. **A marked detail on an unrelated item can empty a message.** Make I7's proof `W.E.`, and confirm and withdraw I6. The apology has only its "To:" and "Claim:" lines. With the proof `Ashby`, a change to Ashby says "We have changed the station" and names none. The clerk is warned, but can't reword it.
5. **Old papers stay in the outbox after `s`.** Confirm I6, record its arrival, and change it to Ashby. An unsent 0002-message.txt still says that it has arrived, and "Collect it from: Elver".
6. **A cancellation after `s` leaves out the old station.** Confirm I6, change it to Ashby, and withdraw it. The slip says "If it has gone to Ashby, return it to Carne", though it may have left for Elver under slip 1.
7. **A question can use a word that a rival claimant marked.** C1's proof is "JM engraved on it". C2, who is offered I2 too, can be asked "Is it engraved?"
8. **Marking a detail doesn't recall a message.** Ask C3 "Is there a zebra on it?", mark `zebra` on I6, and reload. The question stays in the outbox, with no warning.
9. **A retyped id is a new item.** Confirm I6 for C3, and change its id to I06. The same rucksack can then be promised to another claim.
10. **Removing decisions.json and the outbox starts a new office,** with no warning, and promised items are on offer again.
