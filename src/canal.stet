// What every screen needs to know about the canal.
import server/backend { User }
import ./state { State }

export query is_published(_user: User, db: State) -> Bool { db.schedules.size() > 0 }
