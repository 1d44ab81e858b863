# Reviews

## 2027-01-07, at 7afc3c0
I worked the built program in a terminal. Each case below starts from a fresh copy of sample/.

These went right: changing a station twice, after an arrival and back again; two clerks changing one promise, one of them through a link to the folder; an older decisions.json put in while running, and then the latest; 4,200 random actions by two clerks, with edits to the claims and resizing; pasted text and the mouse; marked words disguised by spaces, plurals, wide letters and invisible characters; a BOM, CRLF and the year 9999. Lists with a stray quote or comma, a repeated column or repeated rows were refused with their line, and an empty decisions.json was refused too. So was a decisions.json that's a link out of the folder. With 13,440 services, 3,200 items and 1,600 claims, which make 696,000 pairs, it opened in under 3 s, and a decision took under 1 s. I found no panic, no lost decision and no fault in `s`. I didn't try power cuts.

### Bugs, worst first
1. **An item is missed at the passenger's own station, though it would be offered at any other.** Add these to items.csv, and find C8, who rode 1A10 from Ashby at 08:05 on 5 January:

       I13,2027-01-06 09:00,,Ashby,umbrella,black; folding,
       I14,2027-01-06 09:00,,Dunmere,umbrella,black; folding,

   - Right: both are offered, "down the line". C8's cars called at Dunmere at 09:25 and at Ashby at 10:55, both less than a day before, and NOTES.md gives 25 at a station "where the cars called later, for a day".
   - Seen: I14 is offered at 42, and I13 isn't offered at all. Without I14, it's offered as "no route". If C8 gets on at Brook End instead (`08:20`, `Brook End; Carne`), I13 is offered at 42.
   - I13 is also missed if it's found at 07:50, less than a day after C8 got on there, for which NOTES.md gives 50. At 07:45 it's offered.
2. **"CDs" doesn't match "CD", so an item from the passenger's own train isn't offered.** Add this claim and this item:

       C20,X,x,2027-01-05,08:05,Ashby; Carne,CDs,,,Carne
       I20,2027-01-05 08:50,1A10,Carne,CD,,

   - Right: the pair is offered as "same train", by rule 6, since common plurals count as the same kind.
   - Seen: there's no pair, and C20 is under Unmatched, as "Nothing found".
3. **Gloves are paired with glasses.** Add the same two rows, with the kinds `pair of gloves` and `pair of glasses`.
   - Right: they aren't paired. NOTES.md says "Only items of the same kind are paired."
   - Seen: the glasses are C20's best offer, at 116. This only costs the clerk a rejection.

### Gaps for the owner to decide
Each follows the notes or a ticket, and could still hurt someone. I saw all of them.

1. **A passenger can be sent to a station that the item has left.** Confirm I6 for C3, from Carne to Elver, and suppose that it sets off. Change C3's send_to to Carne, and press `s` and `y`. It's Ready, and Ruth is told "Collect it from: Carne". The clerk is asked to check first, but can't answer that it's gone. This is NOTES.md's open question. Withdrawing and confirming again does the same with no warning, and says "It is waiting at the station that you chose."
2. **A Ready item can't be recorded as somewhere else.** `a` is refused in the case above, so an item that turns up at Elver can't be sent back without an apology or another change of station. Editing items.csv doesn't help. Confirm I6, record its arrival at Elver, and change its station to Ashby. It stays Ready, and is handed over "at Elver" while its card says "Kept at Ashby".
3. **An old arrival comes back when an item returns to its first station.** Confirm I6, record its arrival at Elver, press `g` and `x`, and put the pair back. Change its station to Elver and reload, and then to Carne and reload. Confirm it again. Ruth is told that it's waiting at Elver, though staff last said Carne, and the slip doesn't forward it.
4. **A marked detail on an unrelated item can empty a message.** Make I7's proof `W.E.`, and confirm and withdraw I6. The apology has only its "To:" and "Claim:" lines. With the proof `Ashby`, a change to Ashby says "We have changed the station" and names none. The clerk is warned, but can't reword it.
5. **Old papers stay in the outbox after `s`.** Confirm I6, record its arrival, and change it to Ashby. An unsent 0002-message.txt still says that it has arrived, and "Collect it from: Elver".
6. **A cancellation after `s` leaves out the old station.** Confirm I6, change it to Ashby, and withdraw it. The slip says "If it has gone to Ashby, return it to Carne", though it may have left for Elver under slip 1.
7. **A question can use a word that a rival claimant marked.** C1's proof is "JM engraved on it". C2, who is offered I2 too, can be asked "Is it engraved?"
8. **Marking a detail doesn't recall a message.** Ask C3 "Is there a zebra on it?", mark `zebra` on I6, and reload. The question stays in the outbox, with no warning.
9. **A retyped id is a new item.** Confirm I6 for C3, and change its id to I06. The same rucksack can then be promised to another claim.
10. **Removing decisions.json and the outbox starts a new office,** with no warning, and promised items are on offer again.

## 2027-01-07, at bd617f3
A second look at the same code, where the review above didn't go. I worked the built program in a terminal, and each case starts from a fresh copy of sample/.

These went right: 288 runs in which the program was killed, or given a disk error, at each sync, rename, removal and making of a folder. They covered a confirmation, a question, both kinds of arrival, `s`, a withdrawal and a handover. After a restart each had the whole decision and its papers, or none of it, and none that had been reported was lost. So did a folder that was swapped for its copy under a running clerk, a lock that was held too long, Ctrl-C in a question, no terminal, dialogs on small screens, and odd files in the outbox. Lists in Windows-1252 or UTF-16, and times such as "9:42 PM", were refused with a reason. With a year's 14,600 items, 7,300 claims and 36,000 rejections, it opened in 15 s, and a decision took about 3 s. With four months', a decision took under half a second. I found no panic. I didn't try real power cuts, or clerks on different machines.

### Bugs, worst first
1. **A short marked word reaches the claimant in the plural or the singular.** Make I6's proof `CD`, find C3, press `h`, and ask "Were there any CDs in it?"
   - Right: it's refused, by rule 3, since it tells Ruth the one detail that would prove that the rucksack is hers. With the proof `DVD`, "Were there any DVDs in it?" is refused.
   - Seen: the question goes to ruth@example.org, with no warning. So does "Was there a CD in it?" with the proof `Abba CDs`, and "Were there any IDs in it?" with `student ID`. Bug 2 above has the same words, but is about kinds.
2. **A rough journey time hides an item at the station where the passenger got off.** Add this claim and this item:

       C20,X,x,2027-01-05,08:00-23:40,Ashby; Carne,flute,,,Carne
       I20,2027-01-06 09:00,,Carne,flute,,

   - Right: it's offered at 50, as "own station". 1A40 fits the journey, and reached Carne at 00:15, less than nine hours before the find. NOTES.md allows a day. Being less sure of the time shouldn't lose a passenger an offer.
   - Seen: there's no pair, and C20 is under Unmatched, as "Nothing found". With `23:00-23:40`, which is inside the first range, it's offered at 50. Unlike bug 1 above, this is about the passenger's own arrival, and not a later call of their cars.
3. **On the Held tab, `u` straight after `r` leaves the rejection, and ends another pair's hold.** Hold I6 for C3, and then I2 for C1. Press `2`, `r` and `u`.
   - Right: I6's rejection is undone, and I2 stays held. README.md says "Reject it. Undo that", and the same two keys do so in the queue.
   - Seen: "Put item I2 for claim C1 back." I6 stays rejected, and the queue no longer offers to undo it. I2's question is gone from the record, and it can't be held again without sending Jo another message. The bottom line does say "put back" there, and not "undo".
4. **`u` can undo another clerk's `x`.** The first clerk rejects I6 for C3. A second opens the folder, puts it back, confirms it, records its arrival, and presses `g` and `x`. The first presses `l` and `u`, in the queue.
   - Right: there's nothing to undo, since the first clerk's rejection has already been put back. README.md says that `u` doesn't undo an `x`.
   - Seen: "Put item I6 for claim C3 back." The pair that failed at the counter is at the top of the queue again.

### Gaps for the owner to decide
Each follows the notes, or could fairly be wanted, and could still hurt someone. I saw all of them.

1. **Everyday synonyms aren't one kind.** In the two rows of bug 2 in the first review, `bike` isn't paired with `bicycle`, `jumper` with `sweater`, `pram` with `pushchair`, `case` with `suitcase` or `eyeglasses` with `glasses`, though the item is from the passenger's own train. Nor is `canvases` with `canvas`. NOTES.md promises "common" ones, and doesn't list them.
2. **A time that's five minutes late hides the item.** A passenger says 08:25 for Ashby to Brook End. The only train that fits is 1A10, from 08:05 to 08:20. A flute that's found on it at 08:22, or at Brook End at 08:23, isn't offered for theirs, and the claim says "Nothing found".
3. **A pair that's put back can vanish.** Add a claim for a silver flute, Ashby to Carne at 08:05, and one that was found at Goole at 12:00, which is offered with no route. Hold it. Add three more like it, reload, and press `u` on the Held tab. The screen says that it's been put back, but it's in no tab, and can't be confirmed.
4. **Items that have gone home still crowd out the rest.** Add four such claims, that flute, and three silver flutes from 1A10. Hand those three over. The last claim says "Nothing found", though the only flute left fits it.
5. **"Down the line" counts a day from the cars' first call only.** Add an umbrella, `black; wooden handle`, found at Ashby at 09:20 on 6 January. For C6 it's "no route", though C6's cars called there at 07:10 that morning. With three more like it at another station, it isn't offered to C6 at all.
6. **A withdrawn pair looks new.** Confirm I6 for C3, and withdraw it. It's at the top of the queue again, with no sign that Ruth has had an apology for it. A second clerk, whose confirmation was open all along, can press `y`, and she's promised it again.
7. **Initials that spell a small word can be given away if the proof is all in capitals.** With I6's proof `INITIALS AS`, C3 can be asked "Is it marked AS?" With `initials AS`, that's refused.
8. **A station that doesn't exist gets no warning.** Make C3's send_to `Elv`, or cut claims.csv short there. The slip goes to Elv, and Ruth is told "Collect it from: Elv".
9. **Two stray quotes swallow the rows between them.** Make I7's proof `"gym towel` and I11's `ruler 12"`, in a text editor. That's valid CSV, so I8 to I11 leave the list without a word, and C4, C5 and C7 say "Nothing found".
10. **While a paper can't be written, the program won't start.** Put a plain file named outbox in the folder, confirm a pair, and quit. The next start exits with "Saved, but reload to write its papers", so nobody can look anything up until that's mended.
