// The officer's first list of farms. It can be changed freely, until it's published.
import calls { Edit, Seen }
import server/backend { Staff, Tx }
import ../share/farms { Farm, max_farms }
import ../share/weeks { Zone }
import ./access
import ./listing
import ./rows { Canal, Schedule }
import ./state { State }

pub type CanalName = rows.CanalName

pub data Setup { name: CanalName, zone: Zone, farms: List<Farm> }

fn unpublished(db: State, staff_id: Str) -> Setup {
  access.check_is_officer(db, staff_id)
  if db.is_published() {
    fail calls.invalid("The turns have been published, so they now change only by application.")
  }

  Setup { name: db.canal.name, zone: db.canal.zone, farms: db.canal.draft_farms }
}

export query draft(staff: Staff, db: State) -> Setup { unpublished(db, staff.id) }

// The list needn't be usable yet, so that a long one can be entered over several days.
export mutation save(staff: Staff, edit db: State, change: Edit<Setup>) -> Setup {
  setup = change.over(unpublished(db, staff.id))
  if setup.farms.size > max_farms {
    fail calls.invalid("A canal can have up to {max_farms} farms.")
  }

  db.canal = Canal { name: setup.name, zone: setup.zone, draft_farms: setup.farms }
  setup
}

// The first schedule records the turns as they are, so it applies from the week that's under way.
export mutation publish(_: Staff, edit db: State, edit tx: Tx, seen: Seen<Setup>) {
  setup = unpublished(db, tx.user_id)
  seen.check_unchanged(setup)
  farms = listing.accept(edit db, setup.farms, known: [])
  db.schedules.insert(1, Schedule { first_week: setup.zone.week_at(tx.now), farms })
  db.canal.draft_farms = []
}
