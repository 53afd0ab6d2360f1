// The routes that the analyst is looking at, and which route and stop are chosen.
import ./fleet { Fleet }
import ./profile { CrowdedLoad }
import ./route_stops { Stop }
import ./routes { Route }

// `stops` are the chosen route's. A position is 0 while its list is empty.
pub type RouteBrowser {
  pub readonly routes: List<Route> = [],
  pub readonly route_at: Size = 0,
  pub readonly stops: List<Stop> = [],
  pub readonly stop_at: Size = 0,
}

pub fn RouteBrowser.new() -> RouteBrowser { RouteBrowser {} }

pub fn RouteBrowser.route(self) -> read Route? { @routes.get(@route_at) }

pub fn RouteBrowser.stop(self) -> read Stop? { @stops.get(@stop_at) }

// The route and the stop stay chosen wherever they move to, and give way to the first if they go.
pub fn RouteBrowser.refresh(edit self, buses: Fleet, crowded_load: CrowdedLoad) {
  claim @is_current(buses)

  latest = routes.find_all(buses)
  moved_to = latest.find_where(route => route.name == @route()?.name)
  stop_id = @stop().map(stop => copy stop.id)

  @routes = latest
  @open_route(moved_to else 0, buses, crowded_load)
  if moved_to is not none {
    @stop_at = @stops.find_where(stop => stop.id == stop_id) else 0
  }
}

// `buses` has to be as it was at the last `refresh`.
pub fn RouteBrowser.open_route(edit self, at: Size, buses: Fleet, crowded_load: CrowdedLoad) {
  (@route_at, @stop_at) = (at, 0)
  @stops = if @route() is some(route) {
    route_stops.find_all(buses, route, crowded_load)
  } else {
    []
  }
}

pub fn RouteBrowser.move_by_stops(edit self, step: Int) {
  at = @stop_at + step
  if 0 <= at < @stops.size { @stop_at = at }
}

pub spec fn RouteBrowser.is_current(self, buses: Fleet) -> Bool {
  routes.are_routes_of(@routes, buses) and @routes == routes.find_all(buses)
}
