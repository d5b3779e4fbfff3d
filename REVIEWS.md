# Reviews

## 2027-01-08, at 02154f8

One bug, in reading a pasted manifest. Everything below was seen on the built page, in headless Chromium at 1366 by 768.

### Bug: ditto marks make a machine vanish from the manifest

Press F2, paste this with a tab for each `→`, and press Ctrl+Enter. The notes of san and db are ditto marks, each a lone `"`. Commas in place of the tabs do the same. I wrote the text by hand, having no spreadsheet to copy from.

    tag→name→rack→slot→needs→notes
    11→dns→A→1→→fragile
    12→san→A→2→→"
    13→db→A→3→dns→"
    14→web→A→4→dns→

**The right answer** is four machines, or a refusal that gives the line. README.md invites a spreadsheet's cells, and the movers sign the report as a list of everything on the truck.

**The page** accepts it with no warning, as "3 machines for 1 rack", and db is gone. Typing 13 gives "No such tag". After 11, 12 and 14 the sign says "That's the last one", the quiet line says "Nothing is missing", and the report says "Received 3 of 3". So if db never came, nobody would be told.

Several rows can go at once. In a CSV with the services `"DNS` on the first row and `Orders"` on the third, the second and third machines both vanish.

### For the owner to decide

README.md gives or implies most of these, so I don't count them as bugs, but each could hurt. "The ticket's move" is the six machines in TICKET.md, two to a cart.

1. **A comma between needs can give a wrong rack.** Under `tag,name,needs,rack,slot,services`, the row `14,db,san,dns,B,1` is accepted. With only san inside, db is sent to "Rack DNS Slot B". The limits say only that a stray need is read as a service or ignored.
2. **A need in the wrong column sends a machine in early.** With the usual headings, `14,db,B,1,san,DNS` and `14,db,B,1,san,dns; ldap` both go in while dns is on the truck. So does a row that has dns under `requires`, after the services.
3. **A spare can't take a dead machine's slot.** In the ticket's move, check in 13 and press F9. No correction can then give the empty slot A 3 to a spare: adding one, retagging san and moving san elsewhere are all refused. Likewise, a box that was written off as lost because its tag was listed wrongly can't be retagged. The ways out are to undo back to that step or to erase the move.
4. **Two machines can be sent to one place.** Slots `10–13` (with an en dash) and `11` are accepted in one rack, as are `4.0` and `4`. So is slot 4 in both `A1` and `A-1`, or in two racks that look identical, such as `Row 1` with and without a no-break space.
5. **A stray F2 can wipe a half-written correction.** Edit the manifest, close it, and later press F2 and type a tag. The tag replaces all the text, and is saved. Ctrl+Z brings the text back at once, but after a reload only the move's own manifest can be had.
6. **Steps can be lost.**
   - After Chromium was killed, a check-in that a script made the instant the page opened replaced all three earlier steps, three times out of three. I couldn't do it with key presses.
   - When two tabs pressed Enter at the same instant, 20 times, 20 of the 40 check-ins were kept.
   - With the browser's storage full, the page says that it couldn't save and goes on, and a reload loses the steps since.
   - A save that's been cut short shows the sample and a warning. Starting a new move then asks no question, and the page has no way to bring the old one back.
7. **Keys over the report.** A tag that's typed there is checked in, but Backspace and the arrows are dropped without a word. So 17, F4, Backspace, 6 and Enter looks for 176.
8. **The CSV's tags.** `DEC-01` is written bare, so a spreadsheet may take it for a date, and `0042` is written as `'0042`.

### What I tried, and found right

- 72 random moves, with 4,600 keys, corrections and reloads in all, against a model that I wrote from README.md. It compared each rack or cart on the sign, the called list, the map, what's stuck, the quiet line, which corrections are refused, and the closing report. They included 80 put-backs, six of them to a cart that had filled up.
- About 35 odd manifests: other separators, a byte-order mark, quotes, the same text twice, a Markdown table, and other scripts.
- Bursts of keys as each dialog opens and closes, a second tab that corrects or replaces the move, a frozen tab, Back to the page, and killing the browser.
- The ticket's case 7 through damage, F9, F10 and undo, long rack names on the sign, and the printed report, with long names and with 300 machines.
- Moves of 300, 1,000 and 2,000 machines. At 2,000, a paste takes half a second, and a step takes under a second.
