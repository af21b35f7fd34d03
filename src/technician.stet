// Answers a technician, who may work on any instrument.
import server/rules
import ./catalog { Catalog }
import ./names { Name }
import ./orders
import ./protocol { TechnicianRequest }
import ./state { database }

pub fn answer(technician: Name, request: TechnicianRequest, releases: Catalog) -> Text {
  match request {
    :order(serial, target) => {
      id = database.change(rules.no_caller(), (state, tx) => {
        orders.order(edit state, edit tx, releases, technician, serial, target)
      })

      "OK {id}"
    }
  }
}
