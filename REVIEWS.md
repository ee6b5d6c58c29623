# Reviews

## 2027-01-08, at 429da63

One bug was found. Everything below was seen in the built page, in Chromium.

### Bug: after a level grows, neither Fit in nor Pack finds it room on a half-empty cartridge

**Input.** On a freshly loaded page, save this as the project's text:

```sh
echo 'cartridge 4 x 16K fixed 1'
echo 'code engine 12K pinned 0:$0000'
echo 'level cave 4000'
for i in $(seq 0 149); do echo "graphics sprite$i 128"; done
```

Press Pack, which places everything. Select cave, resize it to 15000, and press Fit in.

**The right answer** is that everything fits. Nothing reads, calls or is aligned, and only engine is
pinned. cave can have bank 1, and the sprites take 19,200 of the 32,768 bytes in banks 2 and 3. So
19,048 bytes are left over. Repacking after a level grows is SPEC.md's own story, and README.md only
warned of missing "a very tight fit". The page finds a layout at the first Pack if the same text is
saved with `cave 15000` from the start.

**What it did.** It said "No room was found for 1 piece. 0 pieces moved.", beside "Bytes free
34,048", and gave no placement table. Ten presses of Fit in and then ten of Pack all said the same.

It also happens with no pin and no fixed bank. Here five presses of each button find no room for
cave, though the other 96 pieces come to 6K and would all fit in one bank:

```sh
echo 'cartridge 3 x 8K fixed 0'
for b in 0 1 2; do for i in $(seq 0 31); do echo "graphics s${b}_$i 64 at $b:$((i*64))"; done; done
echo 'level cave 8K'
```

With 24 pieces in each bank it works, and with 32, 40 or 48 it doesn't. Of eight games like the
first, with 120 to 400 sprites, six were still stuck after two presses of each button.

### For the owner to decide

README.md allows each of these, but each could hurt a user.

- **One pin in a high bank stops Drop empty banks.** On `cartridge 8 x 1K fixed 1`, with
  `code a 100 pinned 0:$0000` and `music m 100 pinned 7:$0400`, it says "There's nothing to drop. 6
  empty banks stay, since m is pinned in bank 7, and pins never shift." This is README.md's open
  question. Should the bank's number change, with the address kept?
- **Pack can miss a plain saving.** On `cartridge 4 x 16K fixed 0`, put 30 routines of 100 bytes in
  bank 0 and 30 in bank 1. Each calls those that are 1, 2 and 5 after it, round its own group, 60
  times a second, and one calls the other group as often. All 60 fit in one bank with no switches,
  but ten presses of Pack left 120 a second. With 16 in each group, it finds 0.
- **One reader that's too large keeps others off an empty cartridge.** On `cartridge 4 x 1K fixed
  0`, `code big 1000` and `code small 10` both read `data d 100`. Fit in places none of the three.
- **A replaced project is gone after a reload.** The page does warn of it before Start an empty
  game. Should the last project be kept?
- **Damaged storage can't be got back from the page.** With the saved text cut short, the page shows
  the example and says why, and the next edit moves the old text to "project.unread".
- **A call that's repeated in hand-edited storage counts twice,** and the page then refuses its own
  text with "That call is already listed."
- **`x` and `X` are both accepted,** though their symbols clash in an assembler that ignores case.

### What else was tried, with no bug found

- 80 generated games with pins, alignment, reads, calls and fetches, through Fit in, Pack and two
  drops. A separate checker agreed on rules 1, 3, 4, 7, 8 and 9, the figures, the CSV and the switch
  list.
- Dropping twice, then Undo; while a piece waits; with no pieces; with 256 banks; with 63 fixed
  banks; and with a form open in another tab.
- Files with a byte order mark, CRLF, tabs or another encoding, and ones that are empty, cut short
  or doubled. Each was read, or refused with a reason.
- Undo during a packing, replacing the project twice and undoing both, dragging, the shortcuts
  inside a dialog, and full storage, which the page warns of.
- 4,000 pieces on 256 banks, which Pack took 9 s over and a drop 11 s. The copied table had all its
  lines. An impossible game of 1,001 pieces gave up in 16 s.

A killed browser, two tabs saving at the same instant, and touch weren't tried.
