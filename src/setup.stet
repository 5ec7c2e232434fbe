// The officer's first list of farms. It can be changed freely, until it's published.
import calls { Edit }
import server/backend { Staff }
import ../share/farms { Farm, max_farms }
import ../share/weeks { Zone }
import ./state { Canal, State }

pub type CanalName = state.CanalName

pub data Setup { name: CanalName, zone: Zone, farms: List<Farm> }

fn unpublished(db: State) -> Setup {
  if db.is_published() {
    fail calls.forbidden("The turns have been published, so they now change only by application.")
  }

  Setup { name: db.canal.name, zone: db.canal.zone, farms: db.canal.draft_farms }
}

export query draft(_: Staff, db: State) -> Setup { unpublished(db) }

// The list needn't be usable yet, so that a long one can be entered over several days.
export mutation save(_: Staff, edit db: State, change: Edit<Setup>) -> Setup {
  setup = change.over(unpublished(db))
  if setup.farms.size > max_farms {
    fail calls.invalid("A canal can have up to {max_farms} farms.")
  }

  db.canal = Canal { name: setup.name, zone: setup.zone, draft_farms: setup.farms }
  setup
}
