# Reviews

## 2027-01-08, at 04444dd

I found three small bugs, all in how text is shown or found. Nothing lost a tile, a best match or a row,
opened a chest wrongly, or gave away a locked letter.

### What I tried

All of it was on `stet build` in headless Chromium, with a mouse, keys and an emulated phone.

- Finding: the ticket's texts, and letters in eight other scripts, with emoji and with HTML. With 200 rows
  of 200 characters and 100-square matches, a key took 16 to 69 ms, and Remove 181 ms.
- A double click and a double tap on Remove, which take off one row. Back, a reload and a move in a removed
  chest, and then its link. Writing back, and trying the reply. A drag off the board, and Undo.
- A second tab that was hidden, frozen, slowed 20 times or restored by Back, while the first made quick moves.
- Storage that was really full and then freed, a save that was cut short, and a link that was cut short.
- All 1,431 pairs of different tiles, against a search of my own in C. It gave the same area for each of the
  1,047 that golden/offers.txt has as proven smallest.

### Bugs, worst first

1. **A right-to-left letter is shown with its parts out of order.**
   - Input: open a chest whose letter is the line below, in a window 1,400 px wide. It says "We meet at",
     "café Roma", "at four o'clock!".

     نلتقي في café Roma الساعة الرابعة!

   - Right: it reads from the right in that order, and ends with "!" on the left, since that's what the
     friend wrote, and the workshop takes any script.
   - Seen: from the right it reads "!", "at four o'clock", "café Roma", "We meet at".
2. **In a right-to-left letter, the extra line's "…" is at the wrong end.**
   - Input: unlock these two letters, and find `ארבע`. It's the last word of one and the first of the other.

     שלום, ניפגש מחר בבית הקפה ליד התחנה בשעה ארבע

     ארבע זה מאוחר מדי, ניפגש מחר בבית הקפה

   - Right: "…" is "wherever more is left out" (TICKET.md and README.md), which is the end away from the mark.
   - Seen: in both rows it touches the mark, where nothing is left out, and the end that was cut has none.
3. **A flag finds letters that don't have it.**
   - Input: unlock `Vamos 🇪🇸🇪🇸` and `Final: 🇺🇸🇪🇸 tonight`, which have the flags of Spain and the US. Find
     Sweden's, `🇸🇪`.
   - Right: "No chest found.", since neither has that flag, and README.md says that a flag is never cut in two.
   - Seen: both rows stay and are counted, as `Vamos [🇪🇸🇪🇸]` and `Final: [🇺🇸🇪🇸] tonight`.

### For the owner to decide

- **"Try it first" can leave the message in the browser.** Write `my secret`, press "Try it first", lay one
  tile and close the tab. The whole link stays in local storage, where I read the message back. No screen
  shows it, but nothing on the page removes it. README.md says that a half-made chest goes with its tab,
  "so that the next person to use the browser won't find the message".
- **A message that's too long is cut with no warning.** Paste 241 characters that end in `The code is 4711`.
  The field keeps the first 200, and the link is offered as usual. It also keeps just 100 of 150 `😀`, though
  the page says "up to 200 characters".
- **At least 111 of the 362 pairs that are turned down have a match that fits the boards.** README.md says
  "some". Four are pairs of toys: Cup and Tee (40 squares), Swan and Tee (40), Stairs and Pole (50), and Cup
  and Pole (60). The smallest have 30 squares, such as Snake with `####/#..#`. This is Cup and Tee:

      .aaa......    .aaa......
      .ababe.eff    .baccc.ggg
      ccbbbeeef.    bbbdcfffg.
      .cdddgggff    .edddifhhh
      ccd.dghgh.    eee.iiijh.
      ......hhh.    ......jjj.

- **Capitals and accents in other languages.** `izmir` doesn't find `İzmir`, and `ışık` doesn't find `IŞIK`,
  though those are Turkish capitals. A Thai tone mark or a Hindi dot on the last letter is ignored, unlike the
  accent in `café`: `ไม` finds both `ไม่` and `ไม้`, and `ज` finds `ज़`.
- **Narrow phones.** README.md says that an ordinary letter shows whole on a phone. At 320 px the birthday
  letter in app.tests has to be scrolled by about three lines. At 360 px the header's third button already
  wraps onto a line of its own.

## 2027-01-08, at 05f9e29

I looked where the review above didn't, and found four bugs. The code is the same, so its three still stand.
Nothing opened a chest wrongly or lost a best match.

### What I tried

All of it was on `stet build` in headless Chromium, with a mouse, keys and an emulated phone.

- 2,000 random clicks, drags, keys and reloads on three pairs. After each, the glow, the tiles' shapes, the open
  chest, the best and the save agreed with a model of my own. The chest was open after 17 of them.
- Buttons and rows pressed twice, two fingers, a long press, short windows, high contrast, and other keyboards.
- Several links opened at once, storage that's blocked, and a subfolder over plain HTTP with a query.
- 19 odd or forged addresses, and a message with a NUL and half an emoji.
- The longer search for all 21 best known pairs that aren't on the shelf, which took at most 23 s. Leaving in the
  middle of one, and changing tiles quickly in the workshop.
- With 200 chests of 100 squares saved, loading took 1 s and a move 0.1 to 0.3 s.

### Bugs, worst first

1. **Links that are opened together lose their rows, with no warning.**
   - Input: open five different friends' links in five new tabs at once, as "Open all" does for bookmarks. Wait
     until all are playable, close them, and look at "From friends". I opened them by `Target.createTarget`.
   - Right: five rows, since "a link's chest is listed as soon as it's playable". README.md allows a loss only
     if two tabs save "within a few milliseconds".
   - Seen: one to four rows, in all 14 tries. Two links lost one in 6 of 14 tries. Five that were opened 50 ms
     apart lost one in 6 of 8, and one lost arrival was 66 ms from the nearest other. At 150 ms apart none was lost.
2. **In a friend's chest, a second press on Redo clears the boards, and one on Undo redoes.**
   - Input: in a window 1,400 px wide, go to `#for-you-Ke-XXLhSgGnxvBsA3Y4CCNce3UKxlA` and make a match. Lay two more
     Sticks, and press Undo twice. Now press Redo twice, half a second apart, without moving the mouse.
   - Right: both Sticks come back, as they do in the shelf's chest 1, which has the same locks.
   - Seen: after the first press the buttons have moved over by one, so the second is on Clear. Both boards are
     emptied. Undo brings them back, but the second Stick can't be redone. Likewise, four presses on Undo from a
     match are Undo, Redo, Undo, Redo. That doesn't happen at 390 px.
3. **With fingers, Turn and Flip don't reach a held tile, and trying takes the tile away.**
   - Input: on a phone, lay a Stick in chest 1. Hold it with one finger, tap Turn with another, and let go.
     I sent both fingers by `Input.dispatchTouchEvent`. The test in commands.tests holds with the mouse.
   - Right: the Stick is laid upright. README.md says that turning "works on a laid tile too, while you hold it",
     and that "the buttons" reach a held tile. A phone has no other way to do that.
   - Seen: nothing turns, and letting go takes the Stick off the board. During a drag, Turn and Flip do nothing.
4. **A double click on a row lays a tile in its chest.**
   - Input: leave that friend's chest open, and go to "From friends" in a window of 1,400 by 900. Double-click "Ada".
   - Right: her chest shows as it was left, open, with its letter. Nobody meant to press a board.
   - Seen: a Stick is laid where the row was, so the chest is shut, and stays so after a reload. A double tap on
     a phone's second row lays one too.

### For the owner to decide

- **"Send one", after trying a reply, leads to a different message.** Write `for Cy only` in the workshop. Write
  back to Ada, press "Try it first", and open it. The one button that leads on is "Send one", and that shows the
  workshop with `for Cy only`. The reply to Ada is reached by Back.
- **On a phone, "Try it first" starts at the bottom of the page.** At 390 by 844, the chest, its tag and the top of
  the left board are off the screen. A friend's link and "Write back" start at the top.
- **R doesn't turn the tile on a Russian keyboard,** though Ctrl+Z works there.
- **In a short window, the arrow keys take the cursor out of sight.** The page doesn't follow it. The bottom row is
  hidden at 960 by 500, and the bottom three at 683 by 330, which is a small laptop at 200%.
- **The save's key is plain `progress`, which every folder of a host shares.** README.md says that the page "can be
  served from any folder". With another page's `{"level":7}` under that key, it warns of damage, and the first move
  puts that text under `progress.unread` and writes over it.
