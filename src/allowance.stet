// How much anyone may save. Nothing is ever deleted, and all games share the server's memory.
import server/http { Request, SignedIn }
import server/rate { Rate }

// Each is enough to play the largest game at one sitting: about 2,200 writes by a scientist who
// hosts it, and 20,000 by its skippers, who may all be in one hall. Motions come out of the rest.
const per_member = Rate { name: "writes_by_member", n: 5_000, per: 24h, burst: 5_000 }
const per_address = Rate { name: "writes_by_address", n: 30_000, per: 24h, burst: 30_000 }

// Counts one write, or fails with 429. Accounts are free, so the address is limited too. The member
// is asked first, so that one who has run out can't use up their neighbors' share.
pub fn spend(caller: SignedIn<Text>, request: Request) {
  claim if succeeds { rate.enforce returned _ }

  rate.enforce(per_member, caller.id)
  rate.enforce(per_address, "{request.source()}")
}
