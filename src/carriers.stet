// Carriers.
import error
import json { Json }
import sql { Row }
import uuid { Uuid }
import server/db { Page, Tx }
import server/http { Created }
import server/verbs { Verbs }
import ./access { Supervisor, Viewer }
import ./fields { Added, Name, Paging }

pub fn add_routes(edit router: http.Router<Text>) {
  router.read("GET /carriers", list_carriers)
  router.change("POST /carriers", add_carrier)
}

pub data Carrier is Json, Row { id: Uuid, name: Text }

fn list_carriers(viewer: Viewer, paging: Paging) -> Page<Carrier> {
  db.page<Carrier>(access.carriers(viewer), "name, id", paging.page())
}

data Named is Json { name: Name }

fn add_carrier(supervisor: Supervisor, edit tx: Tx, new: Named) -> Created<Added> {
  added = tx.execute_one<Added>("""
    insert into {access.all_carriers(supervisor)} (name) values ({new.name})
    on conflict (name) do nothing returning id
    """)
  Created(added else fail error.conflict("a carrier already has that name", code: "name_taken"))
}
