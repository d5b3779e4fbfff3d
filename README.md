# Dock check-in

A large, keyboard-only screen for checking servers off a truck. Type the end of an asset tag and press Enter, and it gives one huge answer: a rack and a slot, or a cart to park on. It calls each parked machine forward when its turn comes, and names the missing box that holds up the most services.

It opens with a sample of 24 machines. Try `118`, `314` and `207`, each with Enter, and then press →.

| Key | What it does |
|-|-|
| Enter | Checks in the typed tag |
| → | Sends in a machine that's called forward |
| ↑ | Marks a machine as running |
| ↓ | Records damage, a grade worse each time: scuffed, dented, broken |
| ← or Ctrl+Z | Drops a half-typed tag, or else undoes the last step |
| Escape | Drops a half-typed tag |
| F2 | Opens the manifest, to paste another, correct this one or start over |
| F4 | Opens the closing report, to print or download |
| F8 | Turns sound on or off |

→, ↑ and ↓ act on the typed tag, or else on the machine on the sign. If nothing is typed and that one isn't called, → takes the one that has waited longest. The keys on the screen name the machine that they would act on. The move is saved in the browser after every step.

The page is written in Stet, whose pages are experimental. It has been tried only in Chromium.

    stet run --watch      # serves it at http://127.0.0.1:8080
    stet prove
    stet test --scripts   # needs Node 22.15 or later, and Chromium
    stet release          # writes the site to site/dist

## The manifest

Paste CSV, or cells from a spreadsheet. Rows and columns can be in any order, and `services` is optional. A need is another machine's name or whole tag.

    tag,name,rack,slot,needs,services
    DC-65118,san-1,A,10,,
    DC-77314,dns-1,A,36,,DNS
    DC-12751,mail,D,32,san-1; dns-1,Email; Calendar

It's refused, with the line, if a tag, name, rack or slot is blank, if two machines share a tag, a name or a slot, or if a need is unknown or goes round in a circle.

In the middle of a move, **Correct this move** takes a changed manifest and keeps the work so far. That's refused if a machine that has been checked in is left out, or would have been sent somewhere else.

## The rules

These are proved:

- A parked machine is called forward exactly when everything that it depends on has gone inside.
- No machine is ever inside without all that it depends on. One that has it all at check-in goes straight in, and any other joins the back of the waiting line.
- Every machine is in exactly one place. The line has each parked machine once, and keeps its order when one leaves. A step for one machine moves no other.
- No cart is overloaded.
- Nothing is stranded: once the truck is empty, some machine is called for as long as any is parked.
- An ambiguous, unknown or repeated tag changes nothing, and one that matches a single machine on the truck is accepted. Ignoring its case and punctuation is only tested.
- Undo after a step gives back the same move and dock, including the waiting order.
- The missing box is on the truck, and no other there holds up more services. Finding the machines that wait for a box is proved, and counting their services is only tested.

These are only tested:

- Fast typing loses no keystroke. test/fast-typing.mjs sends about 1,800 keys to Chromium without a pause, some with the focus elsewhere or the report open.
- Replaying the saved log to get the dock, and listing those that are called in their waiting order.
- Reading and correcting a manifest, saving, and the use of two tabs.
- What each key does, and what the page and the report show. The tests can't hear the sounds.

## Where the brief was silent

- A machine has gone inside as soon as the sign gives its rack. One that's called stays on its cart until → is pressed.
- Neither damage nor running affects who is called.
- A tag is matched against the whole manifest, and not just the truck, so a repeat can't check in a different box. If one tag is the end of another, as with 17 and 117, type `=17`.
- A machine is parked on the lowest cart that has room, and there are as many carts as it takes.
- A box holds up its own services, and those of every machine that needs it, directly or not. Each service counts once, and a tie goes to the box that more machines wait for.

## The code

It's all in site/src. The rules are in tags, manifest, manifest_text, dock, move, corrections and holdups, which have no vars or views. desk has the state and keyboard has the keys. signs, floor and report work out what's shown, and the views draw it.

It uses Stet's look, icons, dialog, data_table, code_view's field, and the key names and key caps from shortcuts. It leaves these parts:

- **The listener in shortcuts** ignores the arrows in a text field, which is where they're pressed here.
- **extra/undo** keeps its history in memory, and this one has to outlast a reload.
- **combobox** takes the arrows and Enter to pick among matches, but an ambiguous tag has to change nothing.
- **toasts** are small and go away, and every answer here belongs on the sign.
- **tabs** takes the arrows too, so the manifest and the report are dialogs.
