// The drawing of the toy chest. Its style sheet has all that moves when it opens.
import ./boards { Pair, Side }
import ./cell { bounds }
import ./paths { body_path, unit }
import ./shape { Shape }

const star = "M0-12 3.5-4.5 11.5-3.7 5.5 1.8 7 9.7 0 5.8-7 9.7-5.5 1.8-11.5-3.7-3.5-4.5z"

// Where each star lands when the chest opens.
const sparks: List<(Int, Int)> = [
  (14, 74), (34, 26), (92, 72), (150, 56), (208, 72), (266, 26), (286, 74),
]

pub view ChestDrawing(pair: Pair, is_open: Bool) {
  <svg
    class="chest"
    class.open={is_open}
    viewBox="0 0 300 240"
    role="img"
    aria-label={if is_open { "The chest, open" } else { "The chest, locked" }}
  >
    <ellipse class="shadow" cx="150" cy="228" rx="140" ry="10"/>
    <g class="raised-lid">
      <path class="wood" d="M38 104 26 34Q24 16 44 16H256Q276 16 274 34L262 104z"/>
      <path class="lining" d="M51 104 41 39Q40 30 50 30H250Q260 30 259 39L249 104z"/>
    </g>
    <path class="inside" d="M38 102H262L274 124H26z"/>
    <Body/>
    <Lid/>
    for i, (x, y) in sparks key i {
      <g transform="translate({x} {y})"><path class="spark" d={star}/></g>
    }
    <Padlock shape={pair.left} side={:left} x={88}/>
    <Padlock shape={pair.right} side={:right} x={212}/>
  </svg>
}

view Body() {
  <path class="wood dark" d="M40 214h34v14H40zM226 214h34v14h-34z"/>
  <path class="wood" d="M26 122H274V208Q274 220 262 220H38Q26 220 26 208z"/>
  <path class="grain" d="M28 156H272M28 188H272"/>
  <path class="brass" d="M76 122h24v98H76zM200 122h24v98h-24z"/>
  <rect class="wood dark" x="20" y="120" width="260" height="13" rx="6"/>
  <path class="paint" d="M150 190c-26-16-16-38 0-24 16-14 26 8 0 24z"/>
}

view Lid() {
  <g class="lid">
    <path class="wood" d="M26 116V92Q26 44 78 44H222Q274 44 274 92V116z"/>
    <path class="grain" d="M33 68H267M28 90H272"/>
    <path class="brass" d="M76 44h24v72H76zM200 44h24v72h-24z"/>
    <rect class="wood dark" x="20" y="108" width="260" height="13" rx="6"/>
    <path class="paint" d={star} transform="translate(150 79) scale(1.6)"/>
  </g>
}

// A padlock's keyhole is the shape that it accepts.
view Padlock(shape: Shape, side: Side, x: Int) {
  pose = shape.first_pose()
  box = bounds(pose)
  scale = 42.0 / F64(max(3, box.span()) * unit)

  <g class="side-{side.name}" transform="translate({x} 136)">
    <g class="padlock">
      <path class="shackle" d="M-16 6V-12a16 16 0 0 1 32 0V18"/>
      <rect class="case" x="-31" y="0" width="62" height="60" rx="14"/>
      <path
        class="keyhole"
        d={body_path(pose)}
        transform="translate(0 30) scale({scale}) translate({-box.width * unit / 2} {-box.height * unit / 2})"
      />
    </g>
  </g>
}
