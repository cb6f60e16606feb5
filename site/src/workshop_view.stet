// The screen where a message is locked for a friend.
import browser
import ./boards { Pair }
import ./cell { Cell }
import ./chest { Chest }
import ./chest_view { ChestDrawing }
import ./drawing { shape_of }
import ./letter { Letter, max_message, max_name }
import ./link { pack }
import ./locksmith
import ./offer_view { Peek, Result }
import ./picker_view { ShapePicker }
import ./route { chest_address, trial_address }
import ./saves
import ./wording { squares }
import ./workbench

// If it's given a chest to answer, what it makes is a reply.
pub view Workshop(answered: Chest?) {
  var piece = workbench.latest(answered)
  live pair = pair_of_drawings(@piece.left, @piece.right)
  live letter = Letter { from: @piece.name.trim(), message: @piece.message.trim() }

  task save {
    restart on @piece

    workbench.keep(answered, @piece)
  }

  task examine {
    restart on @pair

    if @pair is some(pair) { await locksmith.examine(pair) }
  }

  <main class="workshop">
    <hgroup>
      if answered is some(chest) and saves.best(chest) is some(best) {
        <h2>"Write back to "<bdi>{chest.letter.sender()}</bdi></h2>
        <p>
          "Your reply also carries your best match on their chest, as it stands when you copy the link: "
          <b>{squares(best.area())}</b> "."
        </p>
      } else {
        <h2>"Lock a message for a friend"</h2>
      }
    </hgroup>
    <ShapePicker side={:left} cells={edit @piece.left}/>
    <ShapePicker side={:right} cells={edit @piece.right}/>
    <section class="bench" aria-label="Your chest">
      <div class="drawing">
        if @pair is some(pair) { <ChestDrawing pair={pair} is_open={false}/> }
      </div>
      <div class="verdict" role="status"><Verdict pair={@pair}/></div>
      <Fields message={edit @piece.message} name={edit @piece.name} letter={@letter}/>
      <Sharing pair={@pair} letter={@letter} answered={answered}/>
    </section>
  </main>
}

// These have no maxlength, since the browser would cut a paste short, and count an emoji as two.
view Fields(edit message: Text, edit name: Text, letter: Letter) {
  <div>
    <label>
      "Your message"
      <textarea
        aria-describedby="message-excess"
        aria-invalid={letter.message_excess() > 0}
        value={edit @message}
      ></textarea>
    </label>
    <Excess id="message-excess" count={letter.message_excess()}/>
  </div>
  <div>
    <label>
      "Your name"
      <input
        aria-describedby="name-excess"
        aria-invalid={letter.name_excess() > 0}
        placeholder="a friend"
        value={edit @name}
      />
    </label>
    <Excess id="name-excess" count={letter.name_excess()}/>
  </div>
}

view Excess(count: Int, ...p) {
  <p class="excess danger" aria-live="polite" ...>
    if count > 0 { "{count.with_noun("character", "characters")} too many" }
  </p>
}

// Two locks of the same shape would open with one tile each, which is no puzzle.
fn pair_of_drawings(left: [Cell], right: [Cell]) -> Pair? {
  shapes = Pair { left: try shape_of(left), right: try shape_of(right) }
  if shapes.left == shapes.right { none } else { shapes }
}

// There's no link until the page has found a match for the locks.
fn sealed(pair: Pair, letter: Letter, answered: Chest?) -> Text? {
  if locksmith.finding(pair) is not :found(_) or not letter.can_be_sent() { return none }
  pack(pair, letter, best: if answered is some(chest) { saves.best(chest) } else { none })
}

view Verdict(pair: Pair?) {
  match pair.map(it => locksmith.finding(it)) {
    none => "Choose two different tiles."
    some(:pending) => <span>
      <span class="spinner"></span>" Looking for an outline that both can fill…"
    </span>
    some(:nothing) => <b class="danger">
      "We found no outline that both can fill. Try another pair."
    </b>
    some(:found(offer)) => {
      <b>"This chest can be opened."</b>
      <span><Result offer={offer}/>" "<Peek offer={offer}/></span>
    }
  }
}

view Sharing(pair: Pair?, letter: Letter, answered: Chest?) {
  var page_address = "{window.origin}{window.location.pathname}"
  live fragment = if pair is some(locks) { sealed(locks, letter, answered) } else { none }

  // The link that was last to be copied, and whether the browser allowed that.
  var last_copy: (Text, Bool)? = none
  live notice = match @last_copy {
    some((id, true)) if @fragment == id => "Copied. Now send it to your friend."
    some((id, false)) if @fragment == id => "Copy the link from the box above."
    else => "The link hides your message, but doesn't encrypt it."
  }

  action copy_link() {
    skip if running

    // A tab that was frozen may not have heard of a better match.
    saves.catch_up()
    id = @fragment else return
    is_copied = await Clipboard.write("{@page_address}{chest_address(id)}")
    @last_copy = (id, is_copied)
  }

  <div class="sharing">
    <button class="primary" disabled={@fragment is none} on.click={copy_link()}>
      "Copy the link"
    </button>
    if @fragment is some(id) {
      <a class="button" href={trial_address(id)}>"Try it first"</a>
      <input readonly aria-label="The link" value="{@page_address}{chest_address(id)}"/>
      <small role="status">{@notice}</small>
    } else {
      <small>
        "A chest needs locks that open, and a message of up to {max_message} characters. A name can have {max_name}."
      </small>
    }
  </div>
}
