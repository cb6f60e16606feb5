import ./boards { Boards, Pair }
import ./game { Game }
import ./lock_view { Lock }
import ./toy { Toy }

var game = Game(Boards(Pair { left: Toy.stick.shape(), right: Toy.corner.shape() }))

view Page() {
  <main class="flow">
    <h1>"One Shape, Two Locks"</h1>
    <div class="columns">
      <Lock game={edit @game} side={:left}/>
      <Lock game={edit @game} side={:right}/>
    </div>
  </main>
}
