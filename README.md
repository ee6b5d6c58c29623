# Cartridge Bank Packer

This web page is for someone whose homebrew game has outgrown its cartridge. You list the game's
**pieces**, which are its code, graphics, music, levels and data. The page gives each an address, so
that the game switches banks less, and writes a placement table for your build.

- A **bank** is one of the equal parts of the cartridge's memory. Fixed banks are always visible,
  and the switchable ones take turns. Running code sees its own bank and the fixed ones.
- A **read** is code using data that has to be visible whenever that code runs.
- A **call** is code running other code, so many times a second.
- A **fetch** is code using data so many times a second, and switching its bank in if need be.
- A **pin** holds a piece at a bank and an address that you choose.

## Running it

The page has no server, and keeps your project in the browser. It's written in Stet, whose pages are
experimental.

    stet run --watch    # serves it at http://127.0.0.1:8080
    stet test           # some of the tests need Chromium
    stet prove
    stet release        # writes the site to site/dist

## Packing a game

The page opens on an example. To pack another game, choose **Project**, then **Edit, open or save as
text…**. Replace the text with this, and press **Save**:

    cartridge 3 x 1K fixed 1
    code main 900 pinned 0:$0000    # 900 bytes, at address 0 of bank 0
      calls player 60               # times a second
      fetches waltz 1
    code player 500
      reads sprites
      calls physics 120
    code physics 200
    graphics sprites 256 align 256
    music waltz 900 pinned 2:$0400

Three pieces have no address yet, so they **wait** above the board. Press **Pack**, and the page
says "Everything fits, with 122 switches a second. 3 pieces moved." **Placement table** then shows:

    name     kind      bank  start  end    size  rom_offset  pinned
    main     code      0     $0000  $0383  900   $000000     yes
    player   code      1     $0400  $05F3  500   $000400     no
    sprites  graphics  1     $0600  $06FF  256   $000600     no
    physics  code      1     $0700  $07C7  200   $000700     no
    waltz    music     2     $0400  $0783  900   $000800     yes

You can copy that as a table, assembly, a C header or CSV. A fifth form, **Switches**, lists each
call and fetch that switches banks. On the board, those calls are red wires, and those fetches are
dashed blue ones.

- **Pack** moves anything that isn't pinned, to save switches. Packing again may do a little better.
- **Fit in** places the waiting pieces, as after a level grows, and moves as few others as it can.
- Select a piece to see its links, or to resize, pin or edit it, and drag it to pin it somewhere.
  Select a bank's name for a list of its bytes.
- The button at the top changes the banks, and **Project** can start afresh or **Drop empty banks**.
- The keys are P to pack, N for a new piece, Escape, and Ctrl+Z and Ctrl+Shift+Z for undo and redo.

## The rules

1. Pieces never overlap or cross a bank's edge, and each is aligned.
2. A bank's used and free bytes add up exactly to its size.
3. Code is placed where it can see the data that it reads, which means in the same bank, or with
   the data in a fixed bank. That goes for code in a fixed bank too, so it can't read a switchable
   one. While data waits, the code that reads it waits too, unless a pin holds that code. There's no
   placement table until nothing waits.
4. Pinned addresses never shift. Only you can change one, by editing that pin or the project's
   text, by replacing the project, or by Undo.
5. On any project that the page accepts, Pack and Fit in end with a layout and a report, and never
   with an error. They place what they find room for, list the moves, and say how many pieces found
   no room.
6. The console has one switchable window, and any fixed banks lie below it.
7. Running code never switches its own bank out to fetch. Code in a fixed bank may fetch from any
   bank, and code in a switchable bank only from its own or a fixed one.
8. The total, the sidebar's list and the switch list agree. They have each call and fetch that
   switches exactly once, with the right pieces.
9. Dropping banks loses no piece and leaves none waiting. Two pieces share a bank afterwards just
   when they did before, and the switches a second are the same.
10. Where Pack finds room for everything with only the pins' addresses given, Fit in and Pack find
    it too, however many small pieces have to move.
11. Pack never ends where moving all of one bank's unpinned pieces, in order of address, into a gap
    in another bank would break no rule and save switches.

### Pieces and links

- Names are assembler labels, and case matters. `x` and `X` are both allowed, though they would
  clash in an assembler that ignores case.
- Only code has links. It calls code, and reads or fetches anything else. It can't fetch a piece
  twice, or both read and fetch it.
- Deleting a piece deletes the links to it. A piece that's read or fetched can't become code, and
  code that becomes something else loses its own links.
- To use a level from another bank, fetch it from fixed code, or call a small loader that reads it.

### Counting switches

- A call or a fetch is free if the code can see its target, and otherwise costs two switches, one in
  and one back. That goes for code in a fixed bank too. It isn't counted while either piece waits.
- The switch list and the sidebar have the costliest first. In the list, ties go by `from` and then
  `to`, in ASCII order. The sidebar leaves them in the pieces' order, with calls before fetches.

### Edits, and pieces that wait

- An edit never moves another piece. What it disturbs waits, and if that's pinned, the edit is
  refused. That goes for fewer banks too, and for a new bank size, which changes their addresses.
- If a change leaves a fetch that rule 7 forbids, the code waits, or the data does if the code is
  pinned. Code never waits just because what it fetches waits, even if the same change caused that.
- A waiting piece remembers its last place, even in a bank that has gone. Its move is listed from
  there, and Fit in can return it. Its note says how fetches limit it, if nothing is more pressing.

### Pack and Fit in

- Both weigh calls and fetches together, and neither takes a placed piece off. They only change a
  game to place a waiting piece, or to save switches.
- Fit in would sooner move any number of waiting pieces than one that's placed. After that it
  prefers putting them back where they were, and then fewer switches.
- If a game can't be finished, they place as many bytes as they can. So Fit in may move many pieces
  and still leave one waiting.

### Dropping empty banks

- The empty switchable banks go, and the rest close up in order, with their pieces at the same
  addresses. One switchable bank always stays, and nothing is dropped while a piece waits.
- A pin holds its bank's number too. So an empty bank below a pin stays, and the page names the
  highest pin.
- A bank's list of bytes closes if that bank has gone or has a new number.

### Dragging

- A pinned piece has to be unpinned before it can be dragged.
- A piece lands where the pointer is when you let go, however the page has scrolled, and its outline
  shows that place. Letting go over no bank changes nothing. That includes between two chips, over
  the details and outside the window.

### Forms and lists

- Only Cancel drops what's typed into a dialog without asking. Escape closes one that's untouched,
  except from the project's text, where Escape and then Tab moves the focus on.
- Text in Reads, Calls or Fetches that hasn't been chosen counts as typing, unless it's only spaces.
  The form isn't saved while it shows, and says which field has what text.
- In those fields, the piece whose name is just what you typed comes first, and Enter chooses it.
  Case counts, and spaces around it don't. If that piece is already chosen, or can't go in the
  field, a first row says so, and Enter chooses no other match unless you move to it.
- The Pieces list keeps each name on one line. It may scroll sideways, but the page doesn't.

### Several tabs

- A tab that has missed another's change, as a frozen one can, catches up and refuses that one edit.
  An open form is refused if another tab has changed its piece or its cartridge.

## Limits

**The search** is a heuristic, since an exact one would be far slower. Pressing again may help.

- It often misses a fit that leaves only a few bytes free in each of several banks. Such room is
  found by luck, and rule 10 only counts the luck of this press and of a new page's first.
- Pack can miss a saving that needs part of a bank to move as a large group, two banks to trade
  large groups, or several banks to move at once. Rule 11 only moves a bank if all its unpinned
  pieces can come. On small games, Pack misses the fewest switches a few times in 1,000.
- Fit in sometimes moves more pieces than it must, or misses the best of the ties. That happens in
  1 or 2 small games in 100, and more often in a large one that's nearly full.
- Code and the data that it reads are placed together or not at all. So a reader that's too large
  can keep its data and that data's other readers waiting, even beside an empty bank.
- Giving up can take about eight times as long as packing a game that fits.

**Saving** uses the browser's plain storage.

- A browser that's killed can lose a minute of saves, and one of two saves within a few
  milliseconds, in different tabs, can be lost.
- If the page can't read its storage, it shows the example. The next change moves the old text to
  the key "project.unread", which only the browser's tools can reach.
- Hand-edited storage may list a read or a call twice. A repeated call counts twice, and has to be
  taken out of the project's text before that can be saved.
- Undo keeps 200 steps, and its history ends at a reload or a change in another tab.

**The page** has these limits too.

- The text's comments aren't kept, so a download lacks those of the file that was opened.
- If a line of the text has more than one `align`, the last one wins.
- With no piece selected, only the 60 costliest calls and fetches have wires.
- On a touch screen, a finger that rests on a piece pins it, even if the finger never moves.

## What's proved, and what's tested

**These are proved** of the layout, and of the changes that are made to it:

- Every layout keeps rules 1, 3, 6 and 7, wherever it came from. So no two pieces share a byte of
  the ROM image. Once nothing waits, running code always sees what it reads, even during a fetch.
- Each bank's list of bytes covers each byte once, has exactly that bank's pieces, and keeps rule 2.
- An edit moves no other piece. It only makes a piece wait if that would break rule 1, 3 or 7, and
  the last two only make data wait for pinned code. Two pieces that overlap in the text may both
  wait.
- The rules only refuse an edit for a name that's taken, a link that isn't allowed, or pins that
  would break a rule. They never refuse a deletion, which takes only that piece and the links to it.
- Packing changes no pin, and nothing about a piece but its place.
- Pins never shift (rule 4). A piece's form, Unpin and Delete can change one pin. Saving the text,
  starting over, Undo and Redo can change any, and nothing else can. This proof relies on Stet's
  experimental model of a page.
- There's a placement table just when nothing waits. A table of addresses has each piece once, in
  the order of the ROM image, with its bank, address and size.
- The total and the two lists of switches keep rule 8, and the switch list is in the order above.
- Dropping empty banks keeps rule 9, and its rule only refuses while a piece waits. It drops just
  the banks that are described above, and changes nothing about a piece but its bank's number.
  Nothing moves in or below a pin's bank.
- A form's entry for a piece of code is refused if it holds text that hasn't been chosen.
- The list of moves has each placed piece that isn't where it last was, and no other.

**These are checked on every call:**

- The search isn't proved, so its answer goes through the proved check of the rules. It's also
  checked to keep the pins, to take no placed piece off, and to change nothing unless it places a
  waiting piece or saves switches. A failure would stop that packing, and change nothing.
- An edit, a packing or a drop is only saved over the layout that it was made from, short of the
  race between tabs that's given under Limits.

**These are only tested:**

- Nothing proves that Pack or Fit in finds room or saves any switches. Rules 5, 10 and 11 are tested
  on generated games. Small games are compared with an exhaustive search, and games of about 400
  pieces with the layouts that they were planned for.
- Tests cover turning your text, forms, drags and keys into the right change, and all that the page
  draws, says, copies and downloads. That includes the tables' hexadecimal, headings and columns.
- They also cover Undo, two tabs at once, and opening saved projects, including older ones.

## The code

The code is in site/src. Of its four folders, only views/ has a var or a view.

- rules/ has the layout, the changes that can be made to it, and their claims.
- packer/ has the search. Start at pack.stet, and then search.stet, which lists a press's stages.
- words/ has what's read or written as text, and the rules of the forms.
- views/ draws the page, whose state is in the files beside app.stet. That file has the claims about
  handlers.

A file's tests are beside it, and visit.tests has the steps that page tests share. In packer/,
games.tests builds the games, and exhaustive.tests and judging.tests have the slow models. Those and
the spec functions look like the code that they check, and are kept apart from it so that one slip
can't change both.

The page uses Stet's look, data_table, code_view, undo, uploads, icons, dialog, toasts, tabs, menus,
tooltips, shortcuts, MultiSelect and sortable's dragging. It leaves these:

- sortable's lists, since a drop chooses an address and not an order.
- zoomable, whose drag to pan would fight with dragging a piece. A bank's list shows tiny pieces.
- panes, which fill a fixed frame, where this page scrolls and has a sidebar of one width.
- tree_view and diff_view, since nothing nests, and a move reads better as one line than as a diff.
