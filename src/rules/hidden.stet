// How the rules read rows that are hidden from the players. Some of these are `pub` so that the
// referee's proofs can name them. A route that called one would break the claim in main.stet.
import server/private_rows { Private }
import ../logbook { Entry }
import ../roster
import ../simulation { Orders }
import ../state { State }

internal fn opened<T: Copy>(stored: Private<T>?, owner: Str) -> T? {
  (try stored).read(private_rows.read_as(owner))
}

// This and the next are in the order of `skippers_at_sea`. If an entry is missing, the lists differ
// in size, and the audit refuses that.
pub fn fleet_of(state: State, id: Str, year: Int) -> List<Orders> {
  roster.skippers_at_sea(state, id, year)
    .filter_map(skipper => opened(state.orders.get((id, skipper, year)), skipper))
}

pub fn entries_of(state: State, id: Str, year: Int) -> List<Entry> {
  spec skippers = roster.skippers_at_sea(state, id, year)
  spec are_all_written = every skipper in skippers {
    state.logbooks.row((id, skipper, year))?.owner == skipper
  }

  claim if are_all_written {
    result.size == skippers.size and every boat, skipper in skippers {
      state.logbooks.row((id, skipper, year)) is some(row)
        and identical(row, Private(skipper, result[boat]))
    }
  }

  at_sea = roster.skippers_at_sea(state, id, year)
  entries = at_sea.filter_map(skipper => opened(state.logbooks.get((id, skipper, year)), skipper))
  prove if are_all_written {
    entries.size == at_sea.size and every boat, skipper in at_sea {
      identical(opened(state.logbooks.row((id, skipper, year)), skipper), some(entries[boat]))
    }
  }

  entries
}
