import ./boards { Boards }
import ./locksmith
import ./ribbon { Ribbon, ribbon_for }

// This draws nothing unless the page has found an outline for the match's tiles.
pub view EarnedRibbon(boards: Boards) {
  if locksmith.finding(boards.pair()) is :found(offer)
      and ribbon_for(boards, offer) is some(ribbon) {
    <span class="earned-ribbon">
      <Rosette ribbon={ribbon}/>{ribbon.label}<span class="sr-only">" ribbon"</span>
    </span>
  }
}

pub view Rosette(ribbon: Ribbon) {
  <svg class="rosette ribbon-{ribbon.name}" viewBox="-22 -22 44 58" aria-hidden="true">
    <path class="tails" d="M-12 8-18 32l8-3 5 7L0 14l5 22 5-7 8 3L12 8z"/>
    <circle class="frill" r="15" pathLength="12"/>
    <circle class="medal" r="11"/>
    <path
      class="tails"
      d="M0-7 2-2.5 6.6-2.1 3.1 1.1 4.1 5.7 0 3.3-4.1 5.7-3.1 1.1-6.6-2.1-2-2.5z"
    />
  </svg>
}
