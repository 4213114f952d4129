// Carriers and their drivers.
import error
import json { Json }
import sql { Row }
import uuid { Uuid }
import server/db { Page, Tx }
import server/http { Created, Request }
import server/row
import server/verbs { Verbs }
import ./access { Supervisor, Viewer }
import ./fields { Added, Name, Paging }
import ./parameters

pub fn add_routes(edit router: http.Router<Text>) {
  router.read("GET /carriers", list_carriers)
  router.change("POST /carriers", add_carrier)
  router.read("GET /drivers", list_drivers)
  router.change("POST /carriers/:carrier_id/drivers", add_driver)
}

pub data Carrier is Json, Row { id: Uuid, name: Text }

fn list_carriers(viewer: Viewer, request: Request, paging: Paging) -> Page<Carrier> {
  parameters.allow_only(request, ["limit", "after"])

  // The collation "C" goes by bytes, whatever the database's language.
  rows: sql.Rows<Carrier> = """
    select id, name collate "C" as name from {access.carriers(viewer)}
    """
  db.page<Carrier>(rows, "name, id", paging.page())
}

data Named is Json { name: Name }

fn add_carrier(supervisor: Supervisor, edit tx: Tx, new: Named) -> Created<Added> {
  // An index in database.stet says which names are the same.
  added = tx.execute_one<Added>("""
    insert into {access.writable_carriers(supervisor)} (name) values ({new.name})
    on conflict do nothing returning id
    """)
  Created(added else fail error.conflict("a carrier already has that name", code: "name_taken"))
}

pub data Driver is Json, Row { id: Uuid, carrier_id: Uuid, name: Text }
data DriverFilter is http.Query { carrier_id: Uuid? = none }

fn list_drivers(
  viewer: Viewer,
  request: Request,
  filter: DriverFilter,
  paging: Paging,
) -> Page<Driver> {
  parameters.allow_only(request, ["carrier_id", "limit", "after"])
  var rows: sql.Rows<Driver> = """
    select id, carrier_id, name collate "C" as name from {access.drivers(viewer)}
    """
  if filter.carrier_id is some(carrier_id) { rows = rows.where("carrier_id = {carrier_id}") }
  db.page<Driver>(rows, "name, id", paging.page())
}

fn add_driver(supervisor: Supervisor, edit tx: Tx, carrier_id: Uuid, new: Named) -> Created<Added> {
  carrier = error.found(tx.find<Carrier>(access.writable_carriers(supervisor), carrier_id))
  Created(row.required(tx.execute_one<Added>("""
    insert into {access.writable_drivers(supervisor)} (carrier_id, name) values ({carrier.id}, {new.name})
    returning id
    """)))
}
