# Notes

## Open questions
- **When does a journey with a rough time begin?** Here it's the earliest time that the passenger gave, or the departure of the first train that fits, if that's later. So a passenger who says 08:15 and really caught the 07:55 isn't offered an item that was found at 08:10. Giving a range, such as 07:45-08:30, avoids that.
- **Whose marked details are kept out of a message?** Here it's those of every item and every claim on the lists, and not only the pair's own. So if "red" is marked on one item, no message to anybody can say "red".
- **Can a promise be taken back?** SPEC.md doesn't say. Here a clerk can withdraw one, since a slip of the finger would otherwise be for ever. The claimant and the station are told, and only then can the item be promised again.

## Rules that must always hold
1. An item found before my journey began is never offered as mine.
2. An item is promised to at most one claim, and a claim is promised at most one item.
3. A detail marked for proving ownership never appears in a message to a claimant.
4. A decision that the screen reports is never lost, and no slip or message goes out for a decision that wasn't saved.
5. My item is forwarded to the station that I chose.
6. An item of the kind I lost, found later on the cars I rode in, is offered, whichever service they had gone on to run.
