// The route that estimates a hall as it is, with no panels.
import json { Json }
import server/http { Request, SignedIn }
import server/verbs { Verbs }
import ./current { current_room }
import ./estimate { Estimate, estimate, no_panels }
import ./query { check_query_names }
import ./units { CubicMeters, SquareMeters }

pub fn add_routes(edit router: http.Router<Text>) {
  router.read("GET /halls/:id/estimate", show_estimate)
}

data SurfaceView is Json { name: Text, area: SquareMeters, protected: Bool }
data EstimateView is Json { volume: CubicMeters, surfaces: List<SurfaceView>, estimate: Estimate }

fn show_estimate(caller: SignedIn<Text>, request: Request, id: Str) -> EstimateView {
  claim if succeeds {
    last current_room(caller, _, id) returned room and result.estimate.judges(room, no_panels)
  }

  check_query_names(request, [])
  room = current_room(caller, request, id)
  surfaces = room.finishes.map(finish => {
    SurfaceView { name: finish.name, area: finish.area, protected: finish.is_protected }
  })

  EstimateView { volume: room.enclosure.volume, surfaces, estimate: estimate(room, no_panels) }
}
