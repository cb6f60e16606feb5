// Where the tab is, and whether it has opened that link or only come back to it.
import browser
import router
import ./route { route_for }

pub live route = route_for(router.fragment())

// The router can't say this, since it takes a pasted link for a press of Back. It's none until
// the first move after the page has loaded.
var went_back_or_forward: Bool? = none

// Opening the link that's already showing changes no address, so it's counted here.
pub var repeats = 0

task listen {
  if not window.supports("navigation") { return }
  loop {
    event = await window.navigation.next_navigate()
    if event.navigation_type == :reload { continue }
    if event.navigation_type == :traverse {
      @went_back_or_forward = true
    } else if event.navigation_type == :push or event.user_initiated {
      // That leaves out the router's own changes to the history.
      @went_back_or_forward = false
      if event.destination.url == window.location.href { @repeats += 1 }
    }
  }
}

// Whether the tab came to its address by a reload, Back or Forward.
pub fn is_return() -> Bool {
  if @went_back_or_forward is some(answer) { return answer }
  if router.arrival != :loaded { return false }
  loads = window.performance.get_entries_by_type("navigation")
  loads.any(load => load.as<PerformanceNavigationTiming>()?.type is some(:reload | :back_forward))
}
