// The parts of replies that planners and solvers share.
import json { Json }
import ./fleet { Aircraft, Flight }
import ./route { cost_of, Route }

pub data CostView { total: Int, flying: Int, lost_fares: Int, nights_away: Int }

pub data RouteView { aircraft: Aircraft, cost: CostView, flights: List<Flight> }
pub RouteView is Json

pub spec fn RouteView.shows(self, route: Route) -> Bool {
  @aircraft == route.aircraft and @flights == route.flights and @cost.total == cost_of(route)
}

pub fn of_route(route: Route) -> RouteView {
  claim result.shows(route)

  cost = route.cost()
  RouteView {
    aircraft: route.aircraft,
    cost: CostView {
      total: cost.total(),
      flying: cost.flying,
      lost_fares: cost.lost_fares,
      nights_away: cost.nights_away,
    },
    flights: route.flights,
  }
}

pub fn total_cost(routes: [RouteView]) -> Int { routes.sum(route => route.cost.total) }
