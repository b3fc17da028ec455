// A skipper's orders for the year. They can be replaced until the year ends.
import error
import json { Json }
import server/http { Request, Response, SignedIn }
import server/private_rows { Private }
import server/verbs { Verbs }
import ./access { Viewer }
import ./allowance
import ./bay { Bed, RingMm }
import ./dredging { Tows }
import ./editions
import ./measures { Edition, Votes }
import ./simulation { Orders }
import ./state { database, Game, State, Year }

pub fn add_routes(edit router: http.Router<Text>) {
  router.write("PUT /games/:id/years/:year/orders", hand_in)
  router.read("GET /games/:id/years/:year/orders", show)
}

pub data Tow is Json { bed: Bed, count: Tows }

pub type NamedEdition = Edition where it >= 0

pub data Form is Json {
  ring_mm: RingMm,
  tows: List<Tow> = [],
  vote_to_close: List<Bed> = [],
  vote_for: Votes?,
  motions_edition: NamedEdition?,
}

fn Form.orders(self) -> Orders {
  tows = Map.of(@tows, tow => (tow.bed, tow.count))
  error.check(tows.size == @tows.size, "A bed is listed twice in tows.", code: "bed_repeated")
  Orders {
    ring: @ring_mm,
    tows,
    close: Set.of(@vote_to_close),
    vote_for: Set.of(@vote_for else []).keys(),
    edition: @motions_edition else 0,
  }
}

fn form_of(orders: Orders) -> Form {
  Form {
    ring_mm: orders.ring,
    tows: orders.tows.map((bed, count) => Tow { bed, count }),
    vote_to_close: orders.close.keys(),
    vote_for: if orders.vote_for.is_empty() { none } else { orders.vote_for },
    motions_edition: if orders.edition == 0 { none } else { orders.edition },
  }
}

fn check_against(game: Game, orders: Orders) {
  smallest_ring = game.smallest_ring()
  if orders.ring < smallest_ring {
    fail error.conflict("Rings must be at least {smallest_ring} mm.", code: "ring_too_small")
  }

  tow_limit = game.tow_limit()
  if Bed.all.sum(bed => orders.tows_on(bed)) > tow_limit {
    fail error.conflict("A boat may make {tow_limit} tows a year.", code: "too_many_tows")
  }

  if game.closed.any(bed => orders.tows_on(bed) > 0) {
    fail error.conflict("The fleet has closed one of those beds this year.", code: "bed_closed")
  }
}

fn hand_in(caller: SignedIn<Text>, request: Request, id: Str, year: Year, form: Form) -> Response {
  orders = form.orders()
  allowance.spend(caller, request)
  database.write(request, caller, (state, tx) => {
    viewer = access.writer_for(state, tx, id)
    viewer.permit(:fish)
    viewer.game.check_is_open(year)
    check_against(viewer.game, orders)
    if not orders.vote_for.all(number => state.motions.has((id, year, number))) {
      fail error.conflict("This year has no motion with that number.", code: "no_such_motion")
    }

    if not editions.accepts(state, id, year, orders) {
      fail error.conflict("Read the motions again, and name their edition.", code: "motion_changed")
    }

    state.orders.put(viewer.key(year), Private(tx.user_id, orders))
    http.json_of(200, form_of(orders))
  })
}

fn show(caller: SignedIn<Text>, request: Request, id: Str, year: Year) -> Form {
  database.read(request, state => orders_for(state, access.viewer_for(state, caller, id), year))
}

// A vote that wouldn't count is left out, so that its skipper can see that it's lost.
pub fn orders_for(state: State, viewer: Viewer, year: Year) -> Form {
  viewer.permit(:fish)
  orders = viewer.own(error.found(state.orders.get(viewer.key(year))))
  form_of(Orders {
    ..orders,
    vote_for: editions.counted_votes(state, viewer.game_id, year, orders),
  })
}
