# Reviews

## 2027-01-08, at 429da63

One bug was found. Everything below was seen in the built page, in Chromium.

### Bug: after a level grows, neither Fit in nor Pack finds it room on a half-empty cartridge

**Input.** On a freshly loaded page, save this as the project's text:

```sh
echo 'cartridge 4 x 16K fixed 1'
echo 'code engine 12K pinned 0:$0000'
echo 'level cave 4000'
for i in $(seq 0 149); do echo "graphics sprite$i 128"; done
```

Press Pack, which places everything. Select cave, resize it to 15000, and press Fit in.

**The right answer** is that everything fits. Nothing reads, calls or is aligned, and only engine is
pinned. cave can have bank 1, and the sprites take 19,200 of the 32,768 bytes in banks 2 and 3. So
19,048 bytes are left over. Repacking after a level grows is SPEC.md's own story, and README.md only
warned of missing "a very tight fit". The page finds a layout at the first Pack if the same text is
saved with `cave 15000` from the start.

**What it did.** It said "No room was found for 1 piece. 0 pieces moved.", beside "Bytes free
34,048", and gave no placement table. Ten presses of Fit in and then ten of Pack all said the same.

It also happens with no pin and no fixed bank. Here five presses of each button find no room for
cave, though the other 96 pieces come to 6K and would all fit in one bank:

```sh
echo 'cartridge 3 x 8K fixed 0'
for b in 0 1 2; do for i in $(seq 0 31); do echo "graphics s${b}_$i 64 at $b:$((i*64))"; done; done
echo 'level cave 8K'
```

With 24 pieces in each bank it works, and with 32, 40 or 48 it doesn't. Of eight games like the
first, with 120 to 400 sprites, six were still stuck after two presses of each button.

### For the owner to decide

README.md allows each of these, but each could hurt a user.

- **One pin in a high bank stops Drop empty banks.** On `cartridge 8 x 1K fixed 1`, with
  `code a 100 pinned 0:$0000` and `music m 100 pinned 7:$0400`, it says "There's nothing to drop. 6
  empty banks stay, since m is pinned in bank 7, and pins never shift." This is README.md's open
  question. Should the bank's number change, with the address kept?
- **Pack can miss a plain saving.** On `cartridge 4 x 16K fixed 0`, put 30 routines of 100 bytes in
  bank 0 and 30 in bank 1. Each calls those that are 1, 2 and 5 after it, round its own group, 60
  times a second, and one calls the other group as often. All 60 fit in one bank with no switches,
  but ten presses of Pack left 120 a second. With 16 in each group, it finds 0.
- **One reader that's too large keeps others off an empty cartridge.** On `cartridge 4 x 1K fixed
  0`, `code big 1000` and `code small 10` both read `data d 100`. Fit in places none of the three.
- **A replaced project is gone after a reload.** The page does warn of it before Start an empty
  game. Should the last project be kept?
- **Damaged storage can't be got back from the page.** With the saved text cut short, the page shows
  the example and says why, and the next edit moves the old text to "project.unread".
- **A call that's repeated in hand-edited storage counts twice,** and the page then refuses its own
  text with "That call is already listed."
- **`x` and `X` are both accepted,** though their symbols clash in an assembler that ignores case.

### What else was tried, with no bug found

- 80 generated games with pins, alignment, reads, calls and fetches, through Fit in, Pack and two
  drops. A separate checker agreed on rules 1, 3, 4, 7, 8 and 9, the figures, the CSV and the switch
  list.
- Dropping twice, then Undo; while a piece waits; with no pieces; with 256 banks; with 63 fixed
  banks; and with a form open in another tab.
- Files with a byte order mark, CRLF, tabs or another encoding, and ones that are empty, cut short
  or doubled. Each was read, or refused with a reason.
- Undo during a packing, replacing the project twice and undoing both, dragging, the shortcuts
  inside a dialog, and full storage, which the page warns of.
- 4,000 pieces on 256 banks, which Pack took 9 s over and a drop 11 s. The copied table had all its
  lines. An impossible game of 1,001 pieces gave up in 16 s.

A killed browser, two tabs saving at the same instant, and touch weren't tried.

## 2027-01-08, at 154d74f

A second review of the same code, which looked where the first didn't. It found two more bugs, and
the one above is still open. Everything below was seen in the release build, in headless Chromium.

### Bug: Save silently drops a name that's typed into Reads, Calls or Fetches

**Input.** Save this as the project's text:

    cartridge 4 x 1K fixed 1
    code loader 100 at 1:$0400
    level cave 500 at 2:$0400
    code other 50 at 3:$0400

Select loader and press Edit. Type `cave` into Reads, and press Tab. The field still shows `cave`,
and looks just like the filled-in Name and Size above it. Press Save.

**The right answer** is to save the read, or else to keep the form open and say that cave hasn't
been chosen. README.md says "Only Cancel drops what's typed into a dialog without asking." And a
lost read undoes SPEC.md's promise that code can see its data. If Enter is pressed in place of Tab,
the read is saved, loader waits, and Fit in moves it to bank 2.

**What it did.** The form closed with no warning, and loader had no reads. The page said "Everything
fits, and no call switches banks." Pack moved nothing, and the placement table had loader in bank 1
and cave in bank 2, where loader can't see it.

The typing is lost in the same way:

- in Calls (`other`) and Fetches (`cave`), and in a new piece's Reads;
- if Save is clicked straight after typing, with no Tab;
- if Enter is pressed after a name that matches nothing, such as `caev`, which saves and closes the
  form;
- if Escape is pressed after the Tab, which closes the form as though it were untouched.

### Bug: a piece that's dropped after scrolling is pinned in a bank that's no longer under the pointer

**Input.** In a window of 1400 by 900, save this as the project's text:

    cartridge 32 x 8K fixed 1
    level cave 4000 at 1:$2000
    music song 1000 at 2:$2000
    code player 500 at 2:$2400
      reads song

Drag cave straight across to bank 2. Keep the button down, and scroll 1,120 pixels with the wheel,
so that the pointer is over the empty bank 18. Let go without moving the mouse. Scrolling is how a
drag reaches that bank, since holding a piece at the window's edge doesn't scroll the page.

**The right answer** is cave pinned at 18:$2000, where it was dropped, with nothing else disturbed.
That's what happens if the mouse moves one pixel before it's let go.

**What it did.** In three tries of three, it pinned cave at 2:$2000, and took song and player off
the cartridge. The drop's outline had scrolled out of the window, and so had the notice that two
pieces wait. Only the sidebar's "Pinned in bank 2" showed the mistake. Undo takes it back.

### For the owner to decide

- **A whole name and Enter can choose another piece.** With `cave_map` listed before `cave`, typing
  `cave` into Reads and pressing Enter adds cave_map. Should an exact match come first?
- **Undo keeps only 200 steps,** which README.md doesn't say. "Replace this project?" promises Undo
  "until you leave the page", but after 205 edits it couldn't reach the replaced project.
- **Both of README.md's ways to lose a save do happen, with no warning.** When two tabs each pinned
  a piece at the same instant, one pin was lost in ten tries of ten. A browser that was killed a
  second after a resize came back with the old size.
- **Fit in can move placed pieces when none has to move.** It moved one to three in 7 of 164
  generated games. All seven were about 85% full, with 96 or 192 pieces.
- **On a touch screen, resting a finger on a piece pins it,** even if the finger never moves.
- **A second `align` on a line silently wins.** `data x 5 align 256 align 1` is saved unaligned,
  though a second place would be refused.

### What else was tried, with no bug found

- 281 games of up to 192 pieces, each made from a known layout that was 60% to 85% full, with shared
  data, fetches and alignment. With only the pins' addresses given, the first Pack placed everything
  in every one. Fit in did too, in the 164 where only some addresses were taken away.
- Up to 150 routines that share tables, chains of shared data, and a font with 40 readers that grows.
- Tapping, swiping and dragging by touch, at a phone's width. Dragging by each part of a block, on a
  page that was already scrolled, and pressing P or N during a drag.
- Removing a call in the form and then changing the other rates. Opening a file again after it
  changed. Huge and oddly written numbers, and pieces named `reads` and `__proto__`.
- Sorting, searching and filtering the Pieces list. Copying the four tables of addresses for 1,500
  pieces, by the button and by selection. gcc accepts the C header.
- Coming Back to the page after another tab's pin, packing while offline, several edits with storage
  blocked or full, and dark mode.

No other browser was tried, and the mouse, the wheel and touch were Chromium's emulated ones.
