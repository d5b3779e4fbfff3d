# Reviews

Each review describes the commit in its heading, and README.md says what holds today. The three bugs below have since been fixed, as have the second review's `94%`, curly quotes and undated times.

## 2027-01-08, at 02154f8

One bug, in reading a pasted manifest. Everything below was seen on the built page, in headless Chromium at 1366 by 768.

### Bug: ditto marks make a machine vanish from the manifest

Press F2, paste this with a tab for each `→`, and press Ctrl+Enter. The notes of san and db are ditto marks, each a lone `"`. Commas in place of the tabs do the same. I wrote the text by hand, having no spreadsheet to copy from.

    tag→name→rack→slot→needs→notes
    11→dns→A→1→→fragile
    12→san→A→2→→"
    13→db→A→3→dns→"
    14→web→A→4→dns→

**The right answer** is four machines, or a refusal that gives the line. README.md invites a spreadsheet's cells, and the movers sign the report as a list of everything on the truck.

**The page** accepts it with no warning, as "3 machines for 1 rack", and db is gone. Typing 13 gives "No such tag". After 11, 12 and 14 the sign says "That's the last one", the quiet line says "Nothing is missing", and the report says "Received 3 of 3". So if db never came, nobody would be told.

Several rows can go at once. In a CSV with the services `"DNS` on the first row and `Orders"` on the third, the second and third machines both vanish.

### For the owner to decide

README.md gives or implies most of these, so I don't count them as bugs, but each could hurt. "The ticket's move" is the six machines in TICKET.md, two to a cart.

1. **A comma between needs can give a wrong rack.** Under `tag,name,needs,rack,slot,services`, the row `14,db,san,dns,B,1` is accepted. With only san inside, db is sent to "Rack DNS Slot B". The limits say only that a stray need is read as a service or ignored.
2. **A need in the wrong column sends a machine in early.** With the usual headings, `14,db,B,1,san,DNS` and `14,db,B,1,san,dns; ldap` both go in while dns is on the truck. So does a row that has dns under `requires`, after the services.
3. **A spare can't take a dead machine's slot.** In the ticket's move, check in 13 and press F9. No correction can then give the empty slot A 3 to a spare: adding one, retagging san and moving san elsewhere are all refused. Likewise, a box that was written off as lost because its tag was listed wrongly can't be retagged. The ways out are to undo back to that step or to erase the move.
4. **Two machines can be sent to one place.** Slots `10–13` (with an en dash) and `11` are accepted in one rack, as are `4.0` and `4`. So is slot 4 in both `A1` and `A-1`, or in two racks that look identical, such as `Row 1` with and without a no-break space.
5. **A stray F2 can wipe a half-written correction.** Edit the manifest, close it, and later press F2 and type a tag. The tag replaces all the text, and is saved. Ctrl+Z brings the text back at once, but after a reload only the move's own manifest can be had.
6. **Steps can be lost.**
   - After Chromium was killed, a check-in that a script made the instant the page opened replaced all three earlier steps, three times out of three. I couldn't do it with key presses.
   - When two tabs pressed Enter at the same instant, 20 times, 20 of the 40 check-ins were kept.
   - With the browser's storage full, the page says that it couldn't save and goes on, and a reload loses the steps since.
   - A save that's been cut short shows the sample and a warning. Starting a new move then asks no question, and the page has no way to bring the old one back.
7. **Keys over the report.** A tag that's typed there is checked in, but Backspace and the arrows are dropped without a word. So 17, F4, Backspace, 6 and Enter looks for 176.
8. **The CSV's tags.** `DEC-01` is written bare, so a spreadsheet may take it for a date, and `0042` is written as `'0042`.

### What I tried, and found right

- 72 random moves, with 4,600 keys, corrections and reloads in all, against a model that I wrote from README.md. It compared each rack or cart on the sign, the called list, the map, what's stuck, the quiet line, which corrections are refused, and the closing report. They included 80 put-backs, six of them to a cart that had filled up.
- About 35 odd manifests: other separators, a byte-order mark, quotes, the same text twice, a Markdown table, and other scripts.
- Bursts of keys as each dialog opens and closes, a second tab that corrects or replaces the move, a frozen tab, Back to the page, and killing the browser.
- The ticket's case 7 through damage, F9, F10 and undo, long rack names on the sign, and the printed report, with long names and with 300 machines.
- Moves of 300, 1,000 and 2,000 machines. At 2,000, a paste takes half a second, and a step takes under a second.

## 2027-01-08, at fd2628e

A second review of the same code, looking where the first didn't. Two new bugs, both at the keyboard. The ditto marks bug above is still open. Everything below was seen on the built page in headless Chromium, at 1366 by 768 unless it gives another size.

### Bug 1: Tab in a spreadsheet's cells types spaces, so a corrected need is lost

Start a move with this, with a tab for each `→`, and check in 11.

    tag→name→rack→slot→needs→services
    11→dns→A→1→→DNS
    13→san→A→3→→
    14→db→B→1→→Orders

Now make db need san. Press F2, put the caret after db's slot, press Tab as in a spreadsheet, and type `san`. Choose **Correct this move**, and check in 14.

**The right answer** is to park db until san is inside, or to refuse the text. README.md invites both a spreadsheet's cells and corrections, and SPEC.md lets no machine in before what it depends on.

**The page** types two spaces for the Tab, which look like the gap between two cells. It accepts the correction, and the sign says "Send it inside, Rack B Slot 1 SAN" while san is on the truck. The quiet line says that san "holds up nothing else". The right correction is then refused, since db has gone inside.

Nor can a row be typed for a box that nobody listed. `15`, `web`, `B`, `2` and `db` on a new line, with Tab or commas between them, gives "This machine has no name", no rack and no slot.

### Bug 2: a tag that's typed with Shift held gets no answer, and leaves the last box's

In the sample, check in 207. Type 118 with Shift held, which is `!!*` on a US keyboard, and press Enter. Then press ↓.

**The right answer** is "No such tag", and then "Which one?", as after any other unknown tag. SPEC.md gives each typed tag one huge answer, and README.md has the keys act on the sign's machine only when no tag is typed.

**The page** empties the field and says nothing. The sign is still green, with switch-1's "Send it inside, Rack A Slot 42", so san-1 could be sent there without being checked in. ↓ records the damage against switch-1. `!!*` and F9 sets switch-1 aside. The sign and the screen's keys do give switch-1's name throughout.

### For the owner to decide

1. **A slip of Shift on the last digit can check in another box.** Punctuation is ignored, so in the sample `94%`, meant as 945 (dns-2), parks DC-41394 (app-2).
2. **Arrows that were meant for something else change the move, and there's no redo.** Typing `52` and pressing ← twice to move the caret undoes the last check-in. With Num Lock off, the keypad's 314 does the same. After Tab to the truck's list, three presses of ↓ to scroll it mark the sign's machine as broken.
3. **A need that's a tag is matched loosely.** The row `14,db,B,1,“13, 11”`, with curly quotes, is accepted with 13 as its only need, so db goes in before 11. Single quotes and brackets lose the 11 too. A mistyped name, `db2` for db-02, is taken for another machine's tag, `DB-2`.
4. **The quiet line's count of services can be wrong.** `-`, `n/a` and `none` under services each count as a service. Under another heading, such as `provides`, all the services are ignored without a word.
5. **The report gives times without days.** If a move runs into a second day, the page that's signed shows both days' check-ins as bare times, under the date on which it was opened. The CSV has the dates.
6. **In a narrow window the answer can be out of sight.** At 683 by 625, which is half of a laptop's screen, Tab down to the map and then check in a tag. The tag field comes back into view, but the rack and slot don't.

### What I tried, and found right

- 300 random manifests built from a known answer, with four separators, shuffled rows and columns, quoted lists, choices, blank lines and CR LF. Each was saved with exactly its machines, needs and services. Also about 30 odd ones, and ten odd sizes of cart.
- Keys after a click on the sign, on a dialog or behind it, and after the focused button disappears. Keys behind each dialog and question, held keys, edits in the middle of a tag, an input method, and a burst with the sound on.
- Reloading or closing the tab straight after a step, 20 times. Replacing a move and then quitting or killing the browser, once with the clock set back. Blocked storage, and the page at other paths.
- Seven sizes of window, dark mode on screen and in print, and about 20 names of racks on the sign. Only rack `WWW` with slot `M` ran over its edge.
- The report's heading and CSV in five locales and time zones, and scrolling and printing it with 24 to 2,500 machines.
