import ./boards { Pair }
import ./letter { Letter }
import ./offer { find_offer }
import ./play_view { Play }
import ./toy { Toy }

live offer = find_offer(Pair { left: Toy.stick.shape(), right: Toy.corner.shape() })

view Page() {
  <div class="page">
    <header>
      <h1>
        <span class="side-left">"One Shape,"</span> " " <span class="side-right">"Two Locks"</span>
      </h1>
    </header>
    if @offer is some(offer) {
      <Play offer={offer} letter={Letter { from: "Pip", message: "You got in!" }}/>
    }
  </div>
}
