// The only way to a hut's digits. A claim in main.stet keeps all other code out.
import calls
import server/backend { Staff }
import server/private_rows { Private }
import ./model/combination { Combination, Combinations }
import ./state { State }

// A refusal shows that the hut has had this combination, so only a warden may try one.
pub fn add(_: Staff, edit db: State, hut_id: Str, next: Combination) {
  stored = db.combinations.get(hut_id) else Private(hut_id, Combinations {})
  used = stored.read(private_rows.read_as(hut_id)) else panic("a hut owns its combinations")
  longer = used.followed_by(next) else fail calls.invalid(
    "This hut has had that combination before. Choose another.",
    field: "combination",
  )

  db.combinations.put(hut_id, Private(hut_id, longer))
}
