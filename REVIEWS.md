# Reviews

## 2027-01-08, at 04444dd

I found three small bugs, all in how text is shown or found. Nothing lost a tile, a best match or a row,
opened a chest wrongly, or gave away a locked letter.

### What I tried

All of it was on `stet build` in headless Chromium, with a mouse, keys and an emulated phone.

- Finding: the ticket's texts, and letters in eight other scripts, with emoji and with HTML. With 200 rows
  of 200 characters and 100-square matches, a key took 16 to 69 ms, and Remove 181 ms.
- A double click and a double tap on Remove, which take off one row. Back, a reload and a move in a removed
  chest, and then its link. Writing back, and trying the reply. A drag off the board, and Undo.
- A second tab that was hidden, frozen, slowed 20 times or restored by Back, while the first made quick moves.
- Storage that was really full and then freed, a save that was cut short, and a link that was cut short.
- All 1,431 pairs of different tiles, against a search of my own in C. It gave the same area for each of the
  1,047 that golden/offers.txt has as proven smallest.

### Bugs, worst first

1. **A right-to-left letter is shown with its parts out of order.**
   - Input: open a chest whose letter is the line below, in a window 1,400 px wide. It says "We meet at",
     "café Roma", "at four o'clock!".

     نلتقي في café Roma الساعة الرابعة!

   - Right: it reads from the right in that order, and ends with "!" on the left, since that's what the
     friend wrote, and the workshop takes any script.
   - Seen: from the right it reads "!", "at four o'clock", "café Roma", "We meet at".
2. **In a right-to-left letter, the extra line's "…" is at the wrong end.**
   - Input: unlock these two letters, and find `ארבע`. It's the last word of one and the first of the other.

     שלום, ניפגש מחר בבית הקפה ליד התחנה בשעה ארבע

     ארבע זה מאוחר מדי, ניפגש מחר בבית הקפה

   - Right: "…" is "wherever more is left out" (TICKET.md and README.md), which is the end away from the mark.
   - Seen: in both rows it touches the mark, where nothing is left out, and the end that was cut has none.
3. **A flag finds letters that don't have it.**
   - Input: unlock `Vamos 🇪🇸🇪🇸` and `Final: 🇺🇸🇪🇸 tonight`, which have the flags of Spain and the US. Find
     Sweden's, `🇸🇪`.
   - Right: "No chest found.", since neither has that flag, and README.md says that a flag is never cut in two.
   - Seen: both rows stay and are counted, as `Vamos [🇪🇸🇪🇸]` and `Final: [🇺🇸🇪🇸] tonight`.

### For the owner to decide

- **"Try it first" can leave the message in the browser.** Write `my secret`, press "Try it first", lay one
  tile and close the tab. The whole link stays in local storage, where I read the message back. No screen
  shows it, but nothing on the page removes it. README.md says that a half-made chest goes with its tab,
  "so that the next person to use the browser won't find the message".
- **A message that's too long is cut with no warning.** Paste 241 characters that end in `The code is 4711`.
  The field keeps the first 200, and the link is offered as usual. It also keeps just 100 of 150 `😀`, though
  the page says "up to 200 characters".
- **At least 111 of the 362 pairs that are turned down have a match that fits the boards.** README.md says
  "some". Four are pairs of toys: Cup and Tee (40 squares), Swan and Tee (40), Stairs and Pole (50), and Cup
  and Pole (60). The smallest have 30 squares, such as Snake with `####/#..#`. This is Cup and Tee:

      .aaa......    .aaa......
      .ababe.eff    .baccc.ggg
      ccbbbeeef.    bbbdcfffg.
      .cdddgggff    .edddifhhh
      ccd.dghgh.    eee.iiijh.
      ......hhh.    ......jjj.

- **Capitals and accents in other languages.** `izmir` doesn't find `İzmir`, and `ışık` doesn't find `IŞIK`,
  though those are Turkish capitals. A Thai tone mark or a Hindi dot on the last letter is ignored, unlike the
  accent in `café`: `ไม` finds both `ไม่` and `ไม้`, and `ज` finds `ज़`.
- **Narrow phones.** README.md says that an ordinary letter shows whole on a phone. At 320 px the birthday
  letter in app.tests has to be scrolled by about three lines. At 360 px the header's third button already
  wraps onto a line of its own.
