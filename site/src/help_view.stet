import icons { Icon }
import widgets/dialog
import widgets/shortcuts
import ./boards { Pair }
import ./commands { commands }
import ./match_view { MatchPicture }
import ./offer { find_offer }
import ./toy { Toy }

pub view Help() {
  var is_open = false

  <button aria-label="How to play" on.click={@is_open = true}>
    <Icon name={icons.circle_question_mark}/><span class="wide-only">"How to play"</span>
  </button>
  if @is_open {
    <dialog.Dialog aria-label="How to play" on.close={@is_open = false}>
      <h2 tabindex="-1" autofocus>"How to play"</h2>
      <Rules/>
      <footer><button class="primary" on.click={@is_open = false}>"Got it"</button></footer>
    </dialog.Dialog>
  }
}

view Rules() {
  // This pair isn't on the shelf, so it spoils nothing.
  live example = find_offer(Pair { left: Toy.domino.shape(), right: Toy.zigzag.shape() })

  <p>
    "Invent one outline that can be filled with either lock's tile, and build it in the same place on both boards. It may have holes."
  </p>
  if @example is some(offer) {
    <div class="example"><MatchPicture boards={offer.our_match}/></div>
  }
  <ul>
    <li>
      "Press an empty square to add a tile. Press a tile to take it back, or drag it to move it."
    </li>
    <li>"A square glows while just one board covers it."</li>
    <li>
      "A smaller match earns a better ribbon. Where ours is only the best known, you might even beat it."
    </li>
    <li>"Without a mouse, Tab to a board, and use the arrow keys and Enter."</li>
  </ul>
  <div class="wide-only"><shortcuts.Sheet commands={commands}/></div>
  <h3>"From friends " <Icon name={icons.inbox}/></h3>
  <p>
    "When you open a friend's link, their chest is kept under “From friends”. Press its row to go back to it. “Remove” takes the row off and keeps your tiles, and opening the link again brings it back."
  </p>
  <p>
    "Type in “Find a chest” to look for a sender, a tile or some words of a letter. It looks in a letter only once you've opened that chest. Escape empties the field."
  </p>
  <h3>"Writing back"</h3>
  <p>
    "Once you've opened a friend's chest, press “Write back” to send one in return. Its link also carries your best match, so they see how you did. When you've opened a reply, “See how” shows your friend's tiles."
  </p>
}
