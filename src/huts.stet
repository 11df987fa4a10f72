// The club's huts, which every member may see.
import server/backend { User }
import ./model/hut { Details }
import ./state { State }

pub data ListedHut { key id: Text, details: Details }

export query list(_: User, db: State) -> List<ListedHut> {
  listed = db.huts.all().map(row => ListedHut { id: row.key(), details: row.value().details })
  listed.sorted_by(it => it.details.name.lower_ascii())
}
