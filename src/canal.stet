// What every screen needs to know about the canal and the person who's signed in.
import server/backend { User }
import ./account
import ./access
import ./state { State }

pub data Overview {
  canal_name: Text,
  my_name: Text,
  is_officer: Bool,
  is_officer_with_farm: Bool,
  may_view: Bool,
  my_farm_ids: List<Int>,
  is_published: Bool,
}

export query overview(user: User, db: State) -> Overview {
  Overview {
    canal_name: db.canal.name,
    my_name: account.name_of(db, user.id),
    is_officer: access.is_officer(db, user),
    is_officer_with_farm: access.is_officer_with_farm(db, user),
    may_view: access.may_view(db, user),
    my_farm_ids: db.farm_ids_of(user.id),
    is_published: access.may_view(db, user) and db.is_published(),
  }
}
