# Dock check-in

A large, keyboard-only screen for checking servers off a truck. Type the end of an asset tag and press Enter, and it gives one huge answer: a rack and a slot, or a cart to park on. It calls each parked machine forward when its turn comes, and names the missing box that holds up the most services.

It opens with a sample of 24 machines. Try `118`, `314` and `207`, each with Enter, and then press →.

| Key | What it does |
|-|-|
| Enter | Checks in the typed tag |
| → | Sends in a machine that's called forward |
| ↑ | Marks a machine as running |
| ↓ | Records damage, a grade worse each time: scuffed, dented, broken |
| F9 | Writes a machine off, as lost or set aside |
| F10 | Puts a set-aside machine back where it was |
| ← or Ctrl+Z | Drops a half-typed tag, or else undoes the last step |
| Escape | Drops a half-typed tag |
| F2 | Opens the manifest, to paste another, correct this one or start over |
| F4 | Opens the closing report, to print or download |
| F8 | Turns sound on or off |

→, ↑, ↓, F9 and F10 act on the typed tag, or else on the machine on the sign. If nothing is typed and that one isn't called, → takes the one that has waited longest. The keys on the screen give the name and tag of the machine that they would act on, and F10's takes the place of F9's while that machine is set aside. The arrows, F9 and F10 work with Shift held too. The move is saved in the browser after every step.

What's typed is an unknown tag if it has no letter or digit, or has a mark that's in no tag on the manifest. A mark is anything but a letter, a digit, a space, a dash or a leading `=`. So in the sample, a slip of Shift such as `!!*` or `94%` gives No such tag after Enter, →, ↑, ↓, F9 or F10. Spaces alone count as nothing typed.

A cart shows each machine's name and tag. A rack and the tag field's preview show the name, or the tag if the name doesn't fit. A rack's heading counts its machines that are inside, and stays in view as its slots scroll. A tag that doesn't fit keeps its end. The called list never cuts a name short.

The sign says that a machine is stuck before it says what it waits for. At 1366 by 768 its note keeps to three lines, for names of up to 25 characters, by naming fewer machines and saying how many more there are.

If any time in the closing report isn't on the day in its heading, by the laptop's clock, every time gives its date too, on the screen and in print. The CSV always has the dates.

The page is written in Stet, whose pages are experimental. It has been tried only in Chromium.

    stet run --watch      # serves it at http://127.0.0.1:8080
    stet prove
    stet test --scripts   # needs Node 22.15 or later, and Chromium
    stet release          # writes the site to site/dist

## The manifest

Paste CSV, or cells from a spreadsheet. Rows and columns can be in any order, and `services` is optional. A need is another machine's name or whole tag. A list has semicolons between its items, or in a quoted cell, commas or line breaks.

    tag,name,rack,slot,needs,services
    DC-65118,san-1,A,10,,
    DC-77314,dns-1,A,36,,DNS
    DC-20945,dns-2,A,34,,DNS
    DC-12751,mail,D,32,san-1; dns-1 | dns-2,Email; Calendar

A need may list choices with `|`, and is met while any one of them is inside. An ordinary need has one choice.

A slot that's a whole number is that rack unit, and two numbers joined by a hyphen, in either order, are every unit from one to the other. Leading zeros, a U before either number and spaces around the hyphen make no difference. Any other slot, such as `12a`, `4U` or `U 4`, is a label, and only clashes with the same label.

A manifest is refused, with the line, if:

- two headings begin with "need" or "depend", in any case
- one cell holds both a line break and the separator that's between the cells, as it does when stray quotes or ditto marks have swallowed a row. The line is the one where that cell starts
- a row has more cells than the heading
- a tag, name, rack or slot is blank
- two machines share a tag or a name
- two machines in one rack share a unit or a label
- the cell right after a row's needs is under services or an unknown heading, and is exactly another machine's name or tag, capitals included, or a choice of such machines
- a choice is blank or unknown, is one machine's name and another's tag, or may be two tags run together
- a need or a choice is given by tag, and has a mark that the tag lacks, apart from spaces and dashes, as in `“13, 11”` or `[13, 11]`
- needs go round in a circle, through any choice

A move that's already saved still opens, even if its manifest would now be refused. A correction to it has to pass these checks.

Tab types the separator that the text uses, or a tab if it has none yet. With text selected it does nothing, and nor does Shift+Tab. Escape leaves the text.

The text is saved as it's written, and **Revert** goes back to the one that the move uses.

In the middle of a move, **Correct this move** takes a changed manifest and keeps the work so far, including every write-off and put-back. A parked machine keeps its cart and its place in line, and is called once its new needs are met. So if a box never comes, add another choice or drop it from the needs. Undo doesn't take back a correction: it restores the places, carts and line as they really were, and calls by the corrected needs.

A correction is refused if a machine that has been checked in or written off is left out, would at any step have been inside with an unmet need, is inside or was set aside from a rack and has its rack or slot rewritten (even from `4` to `U04`), or would have been parked or put back on another cart with the new size of cart.

## Writing a machine off

F9 is one step, which is saved and undone like any other. Damage alone changes no calls.

- A machine on the truck becomes **lost**. If it turns up, Enter checks it in as usual.
- One on a cart or inside is **set aside**. It leaves its cart and the line, or its rack, and is no longer running. It keeps its damage, and ↓ still works. Enter on it is a repeated tag, → and ↑ are refused, and only F10 or undo brings it back.
- F9 is refused for a machine that's already written off, or if one that's inside would be left with an unmet need. The sign then names that one.

A machine that isn't written off is **stuck** if it has a need whose every choice is written off or stuck. A service is **cut off** if every machine that gives it is written off or stuck. After F9 the sign gives both totals. The map marks the stuck machines, and has places for the lost and the set-aside ones while there are any. A stuck machine is parked as usual, and the sign names a written-off box that's to blame.

The quiet line never names a lost box, and once the truck is empty it says how many there are. With the truck empty and nobody called, the idle sign points to the report, and says All inside only if that's true.

The report and its CSV give Lost or Set aside as the place. A lost box is not received, and a set-aside one is. The report also lists what's set aside, what's stuck and the services that are cut off.

## Putting a machine back

F10 is one step too. It puts a set-aside machine back in its rack and slot, or on the cart that it left, and the sign says which. On a cart it has its old turn in the line, ahead of those parked after it, and is called if its needs are met. It keeps its damage and the time that it was received, and isn't running until ↑ is pressed. On any other machine F10 changes nothing, and the sign says where that one is.

The ticket for F10 didn't cover two cases, where going back would break a rule that always holds:

- **Its cart has filled up.** No cart is overloaded and no other machine moves, so it goes on the lowest cart that has room, still with its old turn. The sign says that the old cart is full.
- **It left a rack, and one of its needs is no longer met.** No machine is inside with an unmet need, so F10 is refused, and the sign says what it waits for. It can be put back once that's inside.

## The rules

### Proved

These rules are about the manifest as it was read, and the move that's worked out from it. That every pasted row was read isn't proved, and nor are the keys, saving or what's drawn. See Only tested, below.

The dock:

- A parked machine is called forward exactly when all its needs are met. Those that are called are listed once each, in their waiting order, and only they can be sent in.
- No machine is ever inside with an unmet need. One whose needs are met when its tag is entered goes straight in, and any other joins the back of the waiting line, on the lowest cart that has room. No cart is overloaded.
- Every machine is in exactly one place. The line has each parked machine once, in the order that they were checked in, and the others keep their order when one leaves or is put back. A step for one machine moves no other.
- A machine's damage changes only when damage is recorded for it, and then by one grade.
- Nothing is stranded: once the truck is empty, some machine is called for as long as any that's parked isn't stuck.

Write-offs and put-backs:

- A write-off makes a machine on the truck lost, and sets any other aside. It's refused just when the machine is already written off, or one that's inside would be left with an unmet need. A lost box can only be checked in, and a set-aside one can only be damaged or put back.
- Only a set-aside machine can be put back. One that left a cart always can, and goes on that cart, or if it's full, on the lowest that has room. One that left its rack can just when its needs are met, and is then inside and not running.
- Setting a machine aside and putting it straight back changes no place, no damage and no turn in the line, except that it's no longer running.
- A machine that isn't written off is stuck exactly when, with its needs as they stand, it could go inside only if a written-off box came back. With nothing written off, nothing is stuck.
- A service is cut off exactly when every machine that gives it is written off or stuck.
- The box that's blamed for a stuck machine is written off. That it's really behind that machine's need is only tested.

Tags, the log and undo:

- What's typed matches a machine exactly when it spells the end of that machine's tag, and each of its marks is in some tag on the manifest. A step that's taken by a typed tag is for its one match. What it spells, and what its marks are, is only tested.
- With anything but spaces typed, asking for a step always hands an answer to the sign. That rests on Stet's experimental model of a page. That Enter asks for a step, and that the sign shows the answer, are only tested.
- An ambiguous, unknown or repeated tag changes nothing. A machine that's on the truck or lost can always be checked in.
- A step that's allowed is logged with its time, and one that's refused changes nothing.
- Every machine's place and damage come from replaying the log, starting with a full truck. No log can make that crash or hang, short of running out of memory.
- Undo drops just the last step, and gives back the places, the damage and the waiting order from before it.

The manifest, the quiet line and the report:

- No manifest has two machines that share a tag.
- No newly accepted manifest gives two machines the same unit of one rack. Reading a slot as units, and refusing a shared label, are only tested. A rack that's spelled in two ways counts as two racks.
- A correction keeps every step, with its tag and its time. Each machine keeps its place, its damage and its turn in the line, and one that's inside keeps its rack and slot, and whether it's running. That's still so after any number of undos.
- A correction is refused only if the steps so far couldn't have had those same results under the new manifest, even by parking machines that no longer had to wait.
- Starting a new move erases one that has steps only after a yes to a question. A save that can't be read counts as having no steps, so it's replaced without one. The proof covers the one function that starts a move, and rests on Stet's experimental model of a page.
- The quiet line's box is on the truck, and no other there holds up more services. A tie goes to the one that more machines wait for. Its counts of services and machines follow the rule for holding up, under Where the brief was silent, so a service counts even if a machine that's inside gives it too.
- The report has one line for each machine. It says truly whether the machine came, whether it's lost, set aside or stuck, and what damage it has.

### Only tested

The proofs stop at these:

- **The keys.** Which key takes which step, and which machine it acts on when no tag is typed. Random presses are compared with a plain model, with and without Shift, and with slips among the tags.
- **Fast typing** loses no keystroke. test/fast-typing.mjs sends about 2,700 keys to Chromium without a pause, and checks the saved log, and slow/fast-typing.sh sends 3,600. They include every arrow, F9, F10, Backspace, Escape, and ambiguous, unknown and repeated tags, and some tags are typed with the focus elsewhere or the report open.
- **Spelling.** Which characters are letters, digits and marks, that a tag needs a letter or digit, that its case is ignored, that `=` marks a whole tag, and that it doesn't matter how an accent is encoded. The proofs compare tags and services once that's been done.
- **The reasons for refusing a correction,** as they're listed above. Random steps, write-offs, put-backs, changes of needs and undos are checked against what had really happened.
- **The rest of reading a manifest,** including that each row becomes a machine with the needs and choices that were written, that a good manifest is accepted, and which machine a refused correction names. Quotes are put round cells at random, to check that none swallows a row.
- **Tab in the manifest's text,** at every place in a short text, with each separator.
- **Saving,** opening an older version's save, and the use of two tabs. No test covers a crash. The limits below say when a step can be lost.
- **What's shown:** the sign, the map, the drawing of every list, and the report's other places, times, dates, totals and CSV. Whether names and tags can be read, and the length of the sign's note, are measured in Chromium at 1366 by 768. So is the sample's report with dates, which is also measured at the width of A4. The tests can't hear the sounds.

### Checked as it runs

- Each pasted manifest is checked to have every machine after all of its choices, once it's been put in order. The ordering itself is only tested.
- A saved move is checked for that too as it's read, and for shared tags, for its size of cart and for steps that name no machine.

## Where the brief was silent

- A machine has gone inside as soon as the sign gives its rack. One that's called stays on its cart until → is pressed.
- → prefers the machine on the sign. A repeated tag puts its machine there, so one that's called can go ahead of the line.
- While the manifest or the report is open, Enter belongs to it, and a half-typed tag waits until it's closed.
- Neither damage nor running affects who is called.
- With nothing typed, → passes over a set-aside machine on the sign, as it does any that isn't called, and takes the first in line.
- A stuck box that's still on the truck is still missing, so the quiet line may name it, as holding up nothing else.
- The sign lists the choices of an unmet need as far as they fit, even one that's written off. It leaves out later needs before it leaves out choices of the first.
- Damage comes down only by undo, which takes back every later step first.
- A tag is matched against the whole manifest, and not just the truck, so a repeat can't check in a different box. If one tag is the end of another, as with 17 and 117, type `=17`.
- A machine is parked on the lowest cart that has room, and there are as many carts as it takes.
- A box holds up itself, and each machine with an unmet need that has a held-up machine among its choices. Stuck and written-off machines are never held up. Each service of a held-up machine counts once, and a tie goes to the box that more machines wait for.

## Limits

**Mistakes in a manifest that aren't caught**

- A comma between needs can shift a row into a wrong rack. Under `tag,name,needs,rack,slot,services`, the row `14,db,san,dns,B,1` sends db to rack DNS, slot B.
- A need in the wrong column is read as a service, or ignored, if it's spelled differently from its machine (`DNS` for dns), shares its cell with something else (`dns; ldap`), or isn't in the cell right after the needs. A second column of needs headed `requires` is ignored too. The machine may then go in early.
- A mistyped name that spells another machine's tag is taken for that tag, so `db2`, meant as the name db-02, is the machine tagged DB-2.
- Two machines can be sent to one place. The slots `4.0`, and `10–13` with an en dash, are labels, so they don't clash with 4 or 11. `A1` and `A-1` are two racks, and so are `Row 1` with and without a no-break space.
- `-`, `n/a` and `none` count as services, and services under another heading, such as `provides`, are ignored.
- A quote that opens in one line's last cell and closes in the next line's first joins the two lines, and is refused only if that makes more cells than the heading has. So it can lose the row under the heading, or one that leaves off most of its cells. The count of machines under the text shows it.

**What a manifest can't say**

- An honest quoted cell is refused too if it has both a line break and the separator. Remove one or the other.
- A machine with a `|` in its name has to be needed by its tag. If bars separate the cells, a need with choices has to be in quotes.
- A spare can't take the slot of a machine that was set aside from its rack, and a lost box can't be retagged. The ways out are to undo back to that step or to start a new move.

**The keys**

- Arrows that were meant for the caret or for scrolling take steps, as do the keypad's with Num Lock off, and there's no redo.
- Backspace and the arrows are dropped over the report, so `17`, F4, Backspace and `6` types 176.
- F2 and then a tag replaces a half-written correction. Ctrl+Z can bring it back, but not after a reload.
- A slip of Shift goes unnoticed if its mark is in any tag on the manifest. Where one tag has a `#`, `11#` is taken for 11.

**Saving**

- If the browser's storage is full, the page says that it couldn't save and goes on. A reload then loses the steps since the last save.
- If two tabs each take a step within about 5 ms, one can be lost.
- After a crash, the last minute's steps take about 70 ms to come back, and a step that's taken sooner replaces them.
- If the save can't be read, the page shows the sample and a warning. A step or a new move then replaces that save without a question, and it can't be brought back.
- An older version of the page may not be able to read a move that this one has saved.

**The screen and the report**

- In a narrow window the sign can be out of sight, once Tab has scrolled the page down to the map.
- A rack's name in very wide letters, such as `WWW`, can run over the sign's edge.
- The length of the sign's note is a generous estimate for Helvetica and Arial, so it may name fewer machines than would fit, or only count the unmet needs. A wider font could take a fourth line.
- On the screen, the report's table cuts a long name or place short. In print it wraps.
- A spreadsheet may read a tag such as `DEC-01` in the CSV as a date, and a tag such as `0042` is written as `'0042`.

## The code

It's all in site/src. The rules are in tags, slots, manifest, manifest_text, dock, move, corrections, losses and holdups, which have no vars or views. The lemmas for a correction are in proofs/corrections. desk has the state and keyboard has the keys. signs, note_length, floor and report work out what's shown, and the views draw it.

It uses Stet's look, icons, dialog, data_table, text_order, code_view's field, and the key names and key caps from shortcuts. It leaves these parts:

- **The listener in shortcuts** ignores the arrows in a text field, which is where they're pressed here.
- **Tab in code_view's field** indents whole lines, and Shift+Tab takes a tab off their start, which would move a row's cells.
- **extra/undo** keeps its history in memory, and this one has to outlast a reload.
- **combobox** takes the arrows and Enter to pick among matches, but an ambiguous tag has to change nothing.
- **toasts** are small and go away, and every answer here belongs on the sign.
- **tabs** takes the arrows too, so the manifest and the report are dialogs.
