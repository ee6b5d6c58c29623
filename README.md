# Cartridge Bank Packer

A web page that packs a homebrew game's code, graphics and music into a cartridge's memory banks,
so that the game switches banks less. It has no server, and keeps your project in the browser. It's
written in Stet, whose pages are experimental.

    stet run --watch    # serves it at http://127.0.0.1:8080
    stet test           # some of the tests need Chromium
    stet prove
    stet release        # writes the site to site/dist

## Using it

The page opens on an example game. Each chip is a bank. Each red wire is a call that switches, and
each dashed blue one is a fetch that does.

- **Pack** moves anything that isn't pinned, to save switches, and lists what moved. Packing again
  tries other layouts, and may do a little better.
- **Select a piece** to see what it reads, calls and fetches, and to resize, pin or edit it.
  **Drag** one to pin it somewhere. Select a bank's name for a list of all its bytes.
- When a piece no longer fits, it **waits** above the board. **Fit in** places it, and moves as few
  others as it can.
- **Placement table** has the addresses to copy, as a table, assembly, a C header or CSV. Its fifth
  form, **Switches**, lists each call and fetch where your code has to switch banks.
- **Drop empty banks**, in the Project menu, takes the empty switchable banks out of the cartridge.
  The rest close up in order, and each piece goes with its bank, at the same address.
- The button at the top changes the banks, and **Project** starts afresh or shows everything as
  text, to edit, open or download:

      cartridge 8 x 8K fixed 1
      code player 900
        reads sprites
        calls physics 60       # times a second
        fetches waltz 60       # switches its bank in, if need be
      code physics $400 at 0:$0000
      music waltz 3000
      graphics sprites 2K align 256 pinned 1:$3000

The keys are P to pack, N for a new piece, Escape, and Ctrl+Z and Ctrl+Shift+Z for undo and redo.

## The rules

1. Pieces never overlap or cross a bank's edge, and each is aligned.
2. A bank's used and free bytes add up exactly to its size.
3. Code is placed where it can see the data that it reads, which means in the same bank, or with
   the data in a fixed bank. That goes for code in a fixed bank too, so it can't read a switchable
   one. While data waits, the code that reads it waits too, unless a pin holds that code. There's no
   placement table until nothing waits.
4. Pinned addresses never shift. Only you can change one, by editing that pin or the project's
   text, by replacing the project, or by Undo.
5. On any project that the page accepts, Pack and Fit in end with a layout and a report, and never
   with an error. They place what they find room for, list the moves, and say how many pieces found
   no room.
6. The console has one switchable window, and any fixed banks lie below it.
7. Running code never switches its own bank out to fetch. Code in a fixed bank may fetch from any
   bank, and code in a switchable bank only from its own or a fixed one.
8. The total, the sidebar's list and the switch list agree. They have each call and fetch that
   switches exactly once, with the right pieces.
9. Dropping banks loses no piece and leaves none waiting. Two pieces share a bank afterwards just
   when they did before, and the switches a second are the same.
10. Where Pack finds room for everything with only the pins' addresses given, Fit in and Pack find
    it too, however many small pieces have to move.
11. Pack never ends where moving all of one bank's unpinned pieces, in order of address, into a gap
    in another bank would break no rule and save switches.

You may also notice these:

- A call to code that the caller can't see costs two switches, one in and one back. That includes
  every call from a fixed bank to a switchable one. Calls to and from waiting pieces aren't counted.
- A fetch from the code's own bank or a fixed one is free, and any other costs two switches. It
  isn't counted while either piece waits. Pack and Fit in weigh fetches and calls together.
- To use a level from another bank, fetch it from code in a fixed bank. Or write its loader as a
  small piece of code that reads the level, and call that from the rest, as the example does.
- An edit never moves another piece. What it disturbs waits, and if that's pinned, it's refused.
- If a change leaves a fetch that rule 7 forbids, the code waits. If the code is pinned, the data
  waits instead, and if both are, the change is refused. Code never waits just because something
  that it fetches is waiting, so it stays if the same change lifts that data for another reason.
- Where a waiting piece has no more pressing reason, its note says how fetches limit it.
- A change of cartridge is refused if it would strand a pin. Fewer banks can do that, and so can a
  new bank size, since addresses are the processor's.
- Any other piece waits if the cartridge doesn't have its bank. It remembers that place, so its move
  is listed from there, and Fit in can return it if the bank comes back first.
- Dropping empty banks is refused while a piece waits. Fixed banks always stay, and so does one
  switchable bank.
- A pin holds its bank's number as well as its address. So by rule 4 an empty bank below a pinned
  piece isn't dropped, and the page names the highest pin.
- A drop closes a bank's list of bytes if that bank has gone or has a new number.
- A pinned piece has to be unpinned before it can be dragged.
- A dragged piece lands where the pointer is when you let go, however the page has scrolled, and its
  outline shows that place. Letting go over no bank changes nothing. That includes between two
  chips, over the details and outside the window.
- Only code reads, calls or fetches. It calls code, and reads or fetches anything else. It can't
  fetch a piece twice, or both read and fetch it.
- Deleting a piece deletes the links to it. A piece that's read or fetched can't become code, and
  code that becomes something else loses its own links.
- The switch list has the costliest first, and ties go by `from` and then `to`, in ASCII order. The
  sidebar leaves ties in the order of the pieces, with each one's calls before its fetches.
- Names are assembler labels, and case matters. `x` and `X` are both allowed, though their symbols
  would clash in an assembler that ignores case.
- The text's comments aren't kept, so a download lacks those of the file that was opened.
- Packing never takes a placed piece off. It only changes a game to place a waiting piece, or to
  save switches.
- A game that can't be finished is packed in part. The search places as many bytes as it can, so
  Fit in may move many pieces and still leave one waiting. Code and the data that it reads are
  placed together or not at all, so a reader that's too large can keep its data and that data's
  other readers waiting, even beside an empty bank.
- Fit in would sooner move any number of waiting pieces than one that's placed. After that it
  prefers putting them back where they were, and then fewer switches.
- If a tab has missed another's change, as a frozen one can, it catches up and refuses that one
  edit. An open form is refused if another tab has changed its piece or its cartridge.
- Only Cancel drops what's typed into a dialog without asking. Escape closes one that's untouched,
  except from the project's text, where Escape and then Tab moves the focus on.
- A piece's form isn't saved while Reads, Calls or Fetches shows text that hasn't been chosen, and
  says which field and what text. Escape treats that text as typing. Spaces alone don't count.
- In those fields, the piece whose name is just what you typed comes first, and Enter chooses it.
  Case counts, and spaces around it don't. If that piece is already chosen, or can't go in the
  field, a first row says so, and Enter chooses no other match unless you move to it.
- The Pieces list keeps each name on one line. It may scroll sideways, but the page doesn't.
- Undo's history ends at a reload, or a change in another tab.

## Limits

- Packing is a heuristic, since an exact search would be far slower. Its misses are listed below.
- The project is kept in the browser's plain storage. A browser that's killed can lose a minute of
  saves, and one of two saves within a few milliseconds, in different tabs, can be lost.
- If the page can't read its storage, it shows the example. The next change moves the old text to
  the key "project.unread", which only the browser's tools can reach.
- Hand-edited storage that lists a read or a call twice is accepted, though a repeated call has to
  be taken out of the project's text before that can be saved. Until then it counts as two calls.
- With no piece selected, only the 60 costliest calls and fetches have wires.
- Undo keeps the last 200 steps.
- If a line of the project's text has more than one `align`, the last one wins.
- On a touch screen, a finger that rests on a piece pins it, even if the finger never moves.

## What's proved, and what's tested

**Proved:**

The proofs are about the layout, and the changes that are made to it. Reading what you type, handing
it to the right change, and drawing, copying or saving the result are only tested. Nothing proves
that Pack or Fit in finds room, or saves any switches, so rules 10 and 11 are only tested.

- Every layout keeps rules 1, 3 and 7, wherever it came from. So no two pieces share a byte of the
  ROM image. Once nothing waits, running code never finds what it reads switched out, and a fetch
  switches out neither the code nor what it reads.
- Each bank's list of bytes covers each byte once and has exactly that bank's pieces. Its used and
  free bytes add up to the bank's size (rule 2).
- There's one switchable window, above any fixed banks (rule 6).
- An edit moves no other piece. It only makes a piece wait if that piece overlaps another, no longer
  fits its bank or alignment, or would break rule 3 or 7. Where two pieces overlap in the project's
  text, both may wait. Rules 3 and 7 only make data wait if the code that uses it is pinned.
- The rules only refuse an edit for a name that's taken, a link that isn't allowed, or pins that
  would break a rule. They never refuse a deletion, which takes only that piece and the links to it.
- Packing changes no pin, and nothing about a piece but its place.
- Pins never shift (rule 4). A piece's form, Unpin and Delete can change just one piece's pin.
  Saving the text, starting over, Undo and Redo can change any pin. Nothing else on the page moves
  or removes one. This proof relies on Stet's experimental model of a page.
- There's a placement table, in any of its five forms, just when nothing waits. A table of addresses
  has each piece once, in the order of the ROM image, with its bank, address and size. Writing an
  address in hexadecimal, the headings, and lining up the plain table's columns are only tested.
- The total, the sidebar's list and the switch list have each call and fetch that switches exactly
  once (rule 8), and the switch list is in the order that's given above.
- Drop empty banks keeps rule 9, and its rule only refuses while a piece waits. It keeps the banks'
  order and size, the fixed banks, and all about a piece but its bank's number. Nothing moves in or
  below a pin's bank. An empty switchable bank only stays if it's the only switchable one, or is
  below a pin.
- A form's entry for a piece of code is refused if it holds text that hasn't been chosen. That the
  entry has what the fields show is only tested.
- The list of moves has each piece that moved, and no other. A waiting piece that goes back to its
  last place doesn't count as moved.

**Checked on every call:**

- The search isn't proved. Its answer goes through the proved check of the rules. It's also checked
  to take no placed piece off, and to change nothing unless it places a waiting piece or saves
  switches. The pins are checked again when it comes back from the worker. A failure would stop that
  packing with an error, and change nothing.
- An edit, a packing or a drop is only saved over the layout that it was made from, short of the
  race between tabs that's given under Limits.

**Only tested:**

- Rule 5, on generated projects with any cartridge, and with places that aren't on it.
- That the search finds room, and how well it packs. It's a heuristic, so it may miss the best
  packing or a very tight fit. It often misses one that leaves only a few bytes free in each of
  several banks. Trying again may help.
  - Rule 10, on generated games from 60% full to nearly full. Where small pieces with no links have
    gaps to go to, Fit in moves just the fewest that are in a large one's way. On a cartridge that's
    full to its last few bytes, it may have to start afresh, and then moves more than it must.
  - In so tight a game, room is found by luck. Each press packs afresh twice if it has to: as Pack
    would have on that press, and as it does on a page that's just been opened. Some other press may
    be luckier.
  - Rule 11, on generated games. Pack can still miss a saving that needs a large part of a bank to
    move without the rest, two banks to trade large groups, or several banks to move at once. A
    bank's pieces also stay if even one of the unpinned ones can't come along.
  - Pack matches an exhaustive search on 100 small games, and on 100 with fetches. On small games
    with pins and alignment, it misses the fewest switches in about 1 in 1,000.
  - On such games, Fit in moves no others when none has to move. In about 1 in 150 it moves more
    others than it must, and in as many again it misses the best of the ties.
  - On such games with one fixed bank, Pack misses about 2 in 1,000 with fetches and 4 without,
    and Fit in misses about 4 in 1,000 with fetches and up to 18 without.
  - Beside a piece that has no room, the others are packed about as well, in twice the time.
    Where it isn't plain from the sizes that there's no room, giving up takes about four times
    as long as that, since the game is packed afresh too.
  - Of two games of 384 pieces, one stays under a limit on its switches, and the other is packed as
    well as the layout that it was planned for. So is a game of 376 pieces with fetches.
- That generated projects read back the same, with their pins, from their text, from storage and
  from a piece's form, and that a build can read their tables back.
- What the page says of a drop, including how many banks went and why any stayed.
- That a project saved before there were fetches still opens.
- Undo, two tabs at once, and all that the page draws, copies and downloads.
- That a whole name and Enter never chooses another piece, and that a drag's outline and its drop
  stay under the pointer through scrolling and resizing.
- That each dialog can be used from the keyboard, keeps its typing, and spares another tab's change.

## The code

In site/src, rules/ has the layout and its claims, packer/ the search, and words/ what's read or
written as text. None of those has a var or a view. The page's state is in project.stet,
packing.stet and selection.stet, and views/ draws it. The claims about handlers are in app.stet.

It uses Stet's look, data_table, code_view, undo, uploads, icons, dialog, toasts, tabs, menus,
tooltips, shortcuts, MultiSelect and sortable's dragging. It leaves these:

- sortable's lists, since a drop chooses an address and not an order.
- zoomable, whose drag to pan would fight with dragging a piece. A bank's list shows tiny pieces.
- panes, which fill a fixed frame, where this page scrolls and has a sidebar of one width.
- tree_view and diff_view, since nothing nests, and a move reads better as one line than as a diff.
