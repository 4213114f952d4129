// Carriers.
import error
import json { Json }
import server/db { Tx }
import server/http { Created }
import server/verbs { Verbs }
import ./access { Supervisor }
import ./fields { Added, Name }

pub fn add_routes(edit router: http.Router<Text>) { router.change("POST /carriers", add_carrier) }

data Named is Json { name: Name }

fn add_carrier(supervisor: Supervisor, edit tx: Tx, new: Named) -> Created<Added> {
  added = tx.execute_one<Added>("""
    insert into {access.all_carriers(supervisor)} (name) values ({new.name})
    on conflict (name) do nothing returning id
    """)
  Created(added else fail error.conflict("a carrier already has that name", code: "name_taken"))
}
