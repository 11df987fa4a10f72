// The club's huts, which every member may see and only a warden may change.
import calls { Edit }
import text_search
import unicode
import server/backend { Staff, Tx, User }
import ./access
import ./model/calendar
import ./model/combination { Combination }
import ./model/hut { Details, Hut }
import ./model/lock { Code, Entry, Lock }
import ./state { State }
import ./vault

pub data ListedHut { key id: Text, details: Details, is_closed: Bool }

pub fn ListedHut.new(id: Str, saved: Hut) -> ListedHut {
  ListedHut { id, details: saved.details, is_closed: saved.is_closed }
}

export query list(_: User, db: State) -> List<ListedHut> {
  listed = db.huts.all().map(row => ListedHut(row.key(), row.value()))
  listed.sorted_by(it => text_search.fold(it.details.name))
}

// `combination` is the one that's on the hut's padlock now. This returns the hut's id.
export mutation add(
  warden: Staff,
  edit db: State,
  edit tx: Tx,
  details: Details,
  combination: Combination,
) -> Text {
  claim if succeeds {
    vault.digits_of(db, result) == vault.digits_of(old db, result) + [combination]
  }

  claim if succeeds { db.locks.row(result)?.dials == combination.size }

  id = tx.new_id()
  check_name_is_free(db, id, details.name)
  first = Code {
    carrier_id: none,
    change_day: calendar.day_of(tx.now),
    latest: Entry { outcome: :set, author_id: tx.user_id, at: tx.now },
  }

  db.huts.insert(id, Hut { details })
  db.locks.insert(id, Lock { dials: combination.size, codes: [first] })
  vault.add(warden, edit db, tx, id, combination)
  id
}

export mutation update(_: Staff, edit db: State, id: Text, change: Edit<Details>) -> Details {
  saved = access.hut(db, id)
  details = change.over(saved.details)
  check_name_is_free(db, id, details.name)
  db.huts.put(id, Hut { ..saved, details })
  details
}

export mutation set_closed(_: Staff, edit db: State, id: Text, is_closed: Bool) {
  db.huts.put(id, Hut { ..access.hut(db, id), is_closed })
}

// With two huts of one name, a party could walk in with the wrong hut's code.
fn check_name_is_free(db: State, id: Str, name: Str) {
  for row in db.huts.all() {
    if row.key() != id and as_read(row.value().details.name) == as_read(name) {
      fail calls.invalid("The club already has a hut with that name.", field: "name")
    }
  }
}

// A page shows a run of spaces as one, and some characters not at all.
fn as_read(name: Str) -> Text {
  var visible = ""
  for character in unicode.nfkc(name).chars {
    if not unicode.is_default_ignorable(character) { visible.push_char(character) }
  }

  unicode.name_key(visible.words().list().join(" "))
}
