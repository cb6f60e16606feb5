// The screen where a message is locked for a friend.
import browser
import ./boards { Pair }
import ./chest_view { ChestDrawing }
import ./letter { Letter, max_message, max_name }
import ./link { pack }
import ./locksmith
import ./cell { Cell }
import ./picker_view { ShapePicker, shape_of }
import ./prize_view { Peek, Result }
import ./workbench

var piece = workbench.latest()

task save {
  restart on @piece

  workbench.keep(@piece)
}

live pair = pair_of_drawings(@piece.left, @piece.right)
live letter = Letter { from: @piece.name.trim(), message: @piece.message.trim() }

pub view Workshop() {
  task examine {
    restart on @pair

    if @pair is some(pair) { await locksmith.examine(pair) }
  }

  <main class="workshop">
    <h2>"Lock a message for a friend"</h2>
    <ShapePicker side={:left} cells={edit @piece.left}/>
    <ShapePicker side={:right} cells={edit @piece.right}/>
    <section class="bench" aria-label="Your chest">
      <div class="drawing">
        if @pair is some(pair) { <ChestDrawing pair={pair} is_open={false}/> }
      </div>
      <div class="verdict" role="status"><Verdict/></div>
      <label>
        "Your message"
        <textarea maxlength={max_message} value={edit @piece.message}></textarea>
      </label>
      <label>
        "Your name" <input maxlength={max_name} placeholder="a friend" value={edit @piece.name}/>
      </label>
      <Sharing key={sealed() else ""} fragment={sealed()}/>
    </section>
  </main>
}

// Two locks of the same shape would open with one tile each, which is no puzzle.
fn pair_of_drawings(left: [Cell], right: [Cell]) -> Pair? {
  shapes = Pair { left: try shape_of(left), right: try shape_of(right) }
  if shapes.left == shapes.right { none } else { shapes }
}

// There's no link until the page has found a match for the locks.
fn sealed() -> Text? {
  if @pair is some(pair) and locksmith.finding(pair) is :found(_) and @letter.can_be_sent() {
    return pack(pair, @letter)
  }

  none
}

view Verdict() {
  match @pair.map(it => locksmith.finding(it)) {
    none => "Choose two different tiles."
    some(:pending) => <span>
      <span class="spinner"></span>" Looking for an outline that both can fill…"
    </span>
    some(:nothing) => <b class="danger">
      "We found no outline that both can fill. Try another pair."
    </b>
    some(:found(offer)) => {
      <b>"This chest can be opened."</b>
      <span><Result offer={offer}/>" "<Peek offer={offer}/></span>
    }
  }
}

view Sharing(fragment: Text?) {
  var page_address = "{window.origin}{window.location.pathname}"
  var notice = "The link hides your message, but doesn't encrypt it."

  action copy_link() {
    skip if running

    id = fragment else return
    is_copied = await Clipboard.write("{@page_address}#{id}")
    @notice = if is_copied {
      "Copied. Now send it to your friend."
    } else {
      "Copy the link from the box above."
    }
  }

  <div class="sharing">
    <button class="primary" disabled={fragment is none} on.click={copy_link()}>
      "Copy the link"
    </button>
    if fragment is some(id) {
      <a class="button" href="#try-{id}">"Try it first"</a>
      <input readonly aria-label="The link" value="{@page_address}#{id}"/>
      <small role="status">{@notice}</small>
    } else {
      <small>
        "A chest needs locks that open, and a message of up to {max_message} characters."
      </small>
    }
  </div>
}
