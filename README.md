# Dock check-in

This large, keyboard-only page is for checking servers off a truck on moving day. You type the end of an asset tag, and a sign gives one huge answer: send the machine to this rack and slot, or park it on this cart. The page knows which machines need which, so it calls each parked one forward when its turn comes. A quiet line under the sign names the missing box that holds up the most services. There's no server, and the move is saved in the browser after every step.

## A first move

You need Stet, and Node 22.15 or later. Stet's pages are experimental, and this one has been tried only in Chromium. Run this in the project's folder, and open http://127.0.0.1:8080.

    stet run --watch

The page opens with a sample of 24 machines. To use your own list, called a manifest, press F2, paste it and press Ctrl+Enter. Try this one, in which mail needs san and either name server.

    tag,name,rack,slot,needs,services
    DC-65118,san,A,10,,
    DC-77314,dns-1,A,36,,DNS
    DC-20945,dns-2,A,34,,DNS
    DC-12751,mail,D,32,san; dns-1 | dns-2,Email; Calendar

The quiet line says "Still missing: dns-1 (DC-77314), which holds up 3 services and 1 other machine." Now unload the truck.

| What happens | You press | The sign says | Its note says |
|-|-|-|-|
| mail comes off first. | `751` Enter | Park it, **Cart 1** | It waits for san, and for dns-1 or dns-2. |
| san comes off. | `118` Enter | Send it inside, **Rack A Slot 10** | |
| dns-1 comes off. | `314` Enter | Send it inside, **Rack A Slot 36** | That calls forward mail. |
| You send mail in. | → | Send it in from cart 1, **Rack D Slot 32** | |
| It starts up. | ↑ | Marked as, **Running** | It's in rack D, slot 32. |
| You notice a scratch. | ↓ | Damage recorded, **scuffed** | It's in rack D, slot 32. Press ↓ again if it's worse. |
| dns-2 never comes. | `945` F9 | Written off, **Lost** | Nothing is stuck or cut off. |

Press F4 for the closing report, which you can print for the movers to sign, or download as CSV. It says that 3 of 4 were received, and lists dns-2 as not received and mail as scuffed.

| Key | What it does |
|-|-|
| Enter | It checks in the typed tag. |
| → | It sends in a machine that's called forward. |
| ↑ | It marks a machine that's inside as running. |
| ↓ | It records damage, as scuffed, then dented, then broken. |
| F9 | It writes a machine off, as lost or set aside. |
| F10 | It puts a set-aside machine back. |
| ← or Ctrl+Z | It drops a half-typed tag, or else undoes the last step. |
| Escape | It drops a half-typed tag. |
| F2 | It opens the manifest, to correct it or to start a new move. |
| F4 | It opens the closing report. |
| F8 | It turns sound on or off. |

## What is proved

These rules are proved of the manifest as it was read, and of the move that's worked out from it.

**The dock**

- Every machine is in exactly one place, and a step for one machine moves no other.
- No machine is ever inside with an unmet need. A need is met while any one of its choices is inside.
- A machine whose needs are met when it's checked in goes straight inside. Any other joins the back of the waiting line, on the lowest cart that has room. No cart is overloaded.
- The line has each parked machine once, in the order that they were checked in. The others keep their order when one leaves or is put back.
- A parked machine is called forward exactly when all its needs are met, so neither damage nor running affects who is called. The called machines are listed once each, in their waiting order, and only they can be sent in.
- No step changes a machine's damage but recording it, which adds one grade. So damage comes down only by undo.
- Once the truck is empty, some machine is called for as long as any that's parked isn't stuck.

**Writing off and putting back**

- A write-off makes a machine on the truck **lost**. Any other is **set aside**, and leaves its cart and the line, or its rack. It's refused just when the machine is already written off, or one that's inside would be left with an unmet need.
- A lost box can only be checked in. A set-aside one can only have damage recorded or be put back, and no other machine can be put back.
- A machine that left a cart can always be put back, and has its old turn in the line. It goes on the same cart, or if that's full, on the lowest that has room.
- A machine that left its rack can be put back just when its needs are met. It's then inside, and isn't running.
- Setting a machine aside and putting it straight back changes no place, damage or turn in the line, except that it's no longer running.
- A machine that isn't written off is **stuck** if it has a need whose every choice is written off or stuck. That's exactly when it could go inside only if a written-off box came back, so with nothing written off, nothing is stuck. The box that's blamed for it is one that's written off.
- A service is **cut off** exactly when every machine that gives it is written off or stuck.

**Tags, steps and undo**

- What's typed matches a machine exactly when it spells the end of that machine's tag, and each of its marks is in some tag on the manifest. That goes for machines that have left the truck too, so a repeat can't check in a different box.
- A step that's taken by a typed tag is for its one match. An ambiguous, unknown or repeated tag changes nothing, and a machine that's on the truck or lost can always be checked in.
- With anything but spaces typed, asking for a step always hands an answer to the sign. This rests on Stet's experimental model of a page.
- A step that's allowed is logged with its time, and one that's refused changes nothing.
- Every machine's place and damage come from replaying that log. No log can make the replay crash or hang, short of running out of memory.
- Undo drops just the last step, and gives back the places, the damage and the waiting order from before it.

**The manifest and its corrections**

- No manifest has two machines that share a tag, and no newly accepted one gives two machines the same unit of one rack.
- A correction keeps every step, with its tag and its time. Each machine keeps its place, its damage and its turn in the line, and one that's inside keeps its rack and slot, and whether it's running. That's still so after any number of undos.
- A correction is refused only if the steps so far couldn't have had those same results under the new manifest, even by parking machines that no longer had to wait.
- Starting a new move erases a readable one that has steps only after a yes to a question. This covers the one function that starts a move, and also rests on the model of a page.

**The quiet line and the report**

- A box holds up itself, and each machine with an unmet need that has a held-up machine among its choices. Stuck and written-off machines are never held up. Each service of a held-up machine counts once, even if a machine that's inside gives it too.
- The quiet line counts by that rule. Its box is on the truck, and no other there holds up more services. A tie goes to the one that holds up more machines.
- The report has one line for each machine, which says truly whether it came, whether it's stuck and what damage it has. A set-aside machine counts as received, and a lost one doesn't. Its place reads Lost, Set aside or Not received exactly when it's lost, set aside or on the truck.

## What is only tested

- **Which step a key takes,** and for which machine, is tested by comparing random presses with a plain model.
- **Fast typing** is tested to lose no keystroke. A script sends about 2,700 keys to Chromium without a pause, some with the focus elsewhere or the report open, and checks the saved log.
- **Spelling,** as it's given under Typing a tag, is only tested. The proofs compare tags and services after that's been done.
- **Reading a manifest** is tested on written and random texts. It isn't proved that a good manifest is accepted, that each row becomes a machine with the needs that were written, that a slot is read as the right units, or that a shared label is refused. Tab is tested at every place in a short text.
- **The order of a manifest** is checked as the page runs, for each paste and each save, to have every machine after its choices. Putting it in order is only tested. A save is also checked for shared tags, its size of cart and steps that name no machine.
- **The reasons for refusing a correction,** and which machine is named, are tested with written cases and random moves.
- **The box that's blamed** for a stuck machine is only tested to be really behind its need.
- **Saving,** older saves and the use of two tabs are tested. No test covers a crash.
- **What's shown** is tested by reading it back: the sign, the map, the lists, and the report's carts, racks, times, totals and CSV. Whether names, tags and notes fit is measured in Chromium at 1366 by 768, and the dated report at the width of A4 too. The tests can't hear the sounds.

## The other rules

### Typing a tag

A tag is spelled by its letters and digits, and needs at least one. Case, spaces, dashes and the way that an accent is encoded make no difference. If one tag is the end of another, as with 17 and 117, type `=17` to say that it's the whole tag. Any other character is a mark, so in the sample a slip of Shift such as `94%` gives No such tag. Spaces alone count as nothing typed.

### Which machine a key acts on

→, ↑, ↓, F9 and F10 act on the typed tag, or else on the machine on the sign. If nothing is typed and that machine isn't called, → takes the called one that has waited longest. Enter on a machine that's parked, inside or set aside is a repeated tag. That puts it on the sign, so one that's called can go ahead of the line. The arrows, F9 and F10 work with Shift held too.

The keys on the screen give the name and tag of the machine that they would act on. F10's takes the place of F9's while that machine is set aside.

While the manifest or the report is open, Enter belongs to it, and a half-typed tag waits until it's closed. Typing a tag over the report closes it.

### The sign and the map

A machine counts as inside once the sign gives its rack, and one that's called stays on its cart until → is pressed. There are as many carts as it takes.

After a write-off, the sign says how many machines are stuck and how many services are cut off. If a machine that's inside still needs the one being written off, the sign names it. After a put-back, it gives the rack or the cart, and says if the old cart was full. If F10 is refused, it says what a set-aside machine waits for, or where any other machine is.

A stuck machine is parked as usual, and the sign blames a written-off box before it says what the machine waits for. It lists the choices of each unmet need, even those that are written off. At 1366 by 768 a note keeps to three lines, for names of up to 25 characters, by naming fewer machines and counting the rest. It leaves out later needs before it leaves out choices of the first.

With the truck empty and nobody called, the idle sign points to the report, and says All inside only if that's true. The quiet line then counts the lost boxes. Until then it may name a stuck box that's on the truck, as holding up nothing else.

The map marks the stuck machines, and has places for the lost and the set-aside ones while there are any. A cart shows each machine's name and tag. A rack and the tag field's preview show the name, or the tag if the name doesn't fit, and a tag that doesn't fit keeps its end. The called list never cuts a name short. A rack's heading counts its machines that are inside, and stays in view as its slots scroll.

### Writing a manifest

Paste CSV, or cells from a spreadsheet. Rows and columns can be in any order, and `services` is optional. A list has semicolons between its items, or in a quoted cell, commas or line breaks. A need is another machine's name or whole tag, or several such choices with `|` between them.

A slot that's a whole number is that rack unit, and two numbers joined by a hyphen, in either order, are every unit from one to the other. Leading zeros, a U before either number and spaces around the hyphen make no difference. Any other slot, such as `12a`, `4U` or `U 4`, is a label, and only clashes with the same label.

A manifest is refused, with the line, if:

- two headings begin with "need" or "depend", in any case
- one cell holds both a line break and the separator that's between the cells, as it does when stray quotes or ditto marks have swallowed a row. The line is the one where that cell starts
- a row has more cells than the heading
- a tag, name, rack or slot is blank
- two machines share a tag or a name, or in one rack, a unit or a label
- the cell right after a row's needs is under services or an unknown heading, and is exactly another machine's name or tag, capitals included, or a choice of such machines
- a choice is blank or unknown, is one machine's name and another's tag, or may be two tags run together
- a choice is given by tag, and has a mark that the tag lacks, as in `“13, 11”` or `[13, 11]`
- needs go round in a circle, through any choice.

A move that's already saved still opens even if its manifest would now be refused, but a correction to it has to pass these checks.

In the text, Tab types the separator that's in use, or a tab if there's none yet. Shift+Tab does nothing, and nor does Tab with text selected. Escape leaves the text. The text is saved as it's written, and **Revert** goes back to the one that the move uses.

### Correcting a move

In the middle of a move, press F2, change the manifest and choose **Correct this move**. Parked machines are then called by their new needs, so if a box never comes, you can add another choice or drop it from the needs. Undo doesn't take back a correction.

A correction is refused if a machine that has been checked in or written off:

- is left out
- would at any step have been inside with an unmet need
- is inside or was set aside from a rack, and has its rack or slot rewritten, even from `4` to `U04`
- would have been parked or put back on another cart, with the new size of cart.

### The closing report

The report lists what's not received, damaged, set aside or stuck, and the services that are cut off. A machine that was put back keeps the time that it was first received. If any time isn't on the day in the report's heading, by the laptop's clock, every time gives its date too, on the screen and in print. The CSV always has the dates.

## Limits

**Mistakes in a manifest that aren't caught**

- A comma between needs can shift a row into a wrong rack. Under `tag,name,needs,rack,slot,services`, the row `14,db,san,dns,B,1` sends db to rack DNS, slot B.
- A need in the wrong column is read as a service, or ignored, if it's spelled differently from its machine (`DNS` for dns), shares its cell with something else (`dns; ldap`), or isn't in the cell right after the needs. A second column of needs headed `requires` is ignored too. The machine may then go in early.
- A mistyped name that spells another machine's tag is taken for that tag, so `db2`, meant as the name db-02, is the machine tagged DB-2.
- Two machines can be sent to one place. The slots `4.0`, and `10–13` with an en dash, are labels, so they don't clash with 4 or 11. Racks are the same only if they're written alike, apart from capitals, so `A1` and `A-1` are two, as are `Row 1` with and without a no-break space.
- `-`, `n/a` and `none` count as services, and services under another heading, such as `provides`, are ignored.
- A quote that opens in one line's last cell and closes in the next line's first joins the two lines, and is refused only if that makes more cells than the heading has. So it can lose the row under the heading, or one that leaves off most of its cells. The count of machines under the text shows it.

**What a manifest can't say**

- An honest quoted cell is refused too if it has both a line break and the separator. Remove one or the other.
- A machine with a `|` in its name has to be needed by its tag. If bars separate the cells, a need with choices has to be in quotes.
- A spare can't take the slot of a machine that was set aside from its rack, and a lost box can't be retagged. The ways out are to undo back to that step or to start a new move.

**The keys**

- Arrows that were meant for the caret or for scrolling take steps, as do the keypad's with Num Lock off, and there's no redo.
- Backspace and the arrows are dropped over the report, so `17`, F4, Backspace and `6` types 176.
- F2 and then a tag replaces a half-written correction. Ctrl+Z can bring it back, but not after a reload.
- A slip of Shift goes unnoticed if some tag has its mark. Where one tag has a `#`, `11#` is taken for 11.

**Saving**

- If the browser's storage is full, the page says that it couldn't save and goes on. A reload then loses the steps since the last save.
- If two tabs each take a step within about 5 ms, one can be lost.
- After a crash, the last minute's steps take about 70 ms to come back, and a step that's taken sooner replaces them.
- If the save can't be read, the page shows the sample and a warning. A step or a new move then replaces that save without a question, and it can't be brought back.
- An older version of the page may not be able to read a move that this one has saved.

**The screen and the report**

- In a narrow window the sign can be out of sight, once Tab has scrolled the page down to the map.
- A rack's name in very wide letters, such as `WWW`, can run over the sign's edge.
- The length of the sign's note is a generous estimate for Helvetica and Arial, so it may name fewer machines than would fit, or only count the unmet needs. A wider font could take a fourth line.
- On the screen, the report's table cuts a long name or place short. In print it wraps.
- A spreadsheet may read a tag such as `DEC-01` in the CSV as a date, and a tag such as `0042` is written as `'0042`.

## The code

    stet prove            # proves the claims
    stet test --scripts   # runs the tests, which need Chromium
    slow/fast-typing.sh   # types a larger move, of 3,600 keys
    stet release          # writes the site to site/dist

The program is in site/src. Only desk, sound and the views hold state.

| Files | What they do |
|-|-|
| tags, slots, manifest | They say what a tag, a slot and a manifest are. `Manifest.search` is the one way to match a typed tag. |
| manifest_text, reading/ | They read a pasted manifest, in the order rows, row_checks, needs and ordering. |
| dock, move, corrections | They have the rules for a step, the log and undo, and a change of manifest. |
| losses, holdups | They work out what's stuck or cut off, and the quiet line's box. |
| proofs/ | It has each module's lemmas, and the functions that only claims call. |
| desk, keyboard, separator | They hold the page's state, and decide what each key does. |
| signs, wording, note_length | They put an answer into words that fit the sign. |
| floor, report | They work out the map and the report. A report's `Line` has the facts, and its `Row` has the words. |
| app and the rest | They draw the page, and play its sounds. |

A module's tests are beside it, and app.tests plays the first move above. The tests that span the page are write_offs, put_backs, saving and legibility, and the shared helpers are in helpers and page_helpers. Stet writes saved/ and proofs/found/ at the project's top, and both are committed.

The page uses Stet's look, icons, dialog, data_table, text_order, code_view's field, and the key names and key caps from shortcuts. It leaves these parts:

- **The listener in shortcuts** ignores the arrows in a text field, which is where they're pressed here.
- **Tab in code_view's field** indents whole lines, and Shift+Tab takes a tab off their start, which would move a row's cells.
- **extra/undo** keeps its history in memory, and this one has to outlast a reload.
- **combobox** takes the arrows and Enter to pick among matches, but an ambiguous tag has to change nothing.
- **toasts** are small and go away, and every answer here belongs on the sign.
- **tabs** takes the arrows too, so the manifest and the report are dialogs.
