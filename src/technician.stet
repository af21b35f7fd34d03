// Answers a technician, who may work on any instrument.
import server/rules
import server/saved_state
import ./catalog { Catalog }
import ./names { Name }
import ./orders
import ./protocol { TechnicianRequest }
import ./report
import ./stage { Stage }
import ./state { database, State, UpdateKey }

pub fn answer(technician: Name, request: TechnicianRequest, releases: Catalog) -> Text {
  // An approval is made only on request, with the request's own choices, in the technician's name.
  claim before orders.approve(_, _, _, by, stopped, pairs) {
    by == technician and request is :approve(asked, sent) and asked == stopped and sent == pairs
  }

  // A recall is made only on request, and of that very release.
  claim before orders.recall(_, release) { request == :recall(release) }

  // It's answered only once it has reached the disk.
  claim if succeeds and request is :recall(_) {
    any saved_state.Database<State>.change<List<(UpdateKey, Stage)>>(_, _) returned ended {
      orders.recall returned ended
    }
  }

  match request {
    :order(serial, target) => {
      id = database.change(rules.no_caller(), (state, tx) => {
        orders.order(edit state, edit tx, releases, technician, serial, target)
      })

      "OK {id}"
    }
    :history(serial) => listing(report.history(database.state(), serial))
    :account(key) => listing(report.account(database.state(), key))
    :backup(key) => "OK {report.backup(database.state(), key)}"
    :cancel(key) => {
      database.change(rules.no_caller(), (state, _) => orders.cancel(edit state, key))
      "OK canceled"
    }
    :abandon(key) => {
      database.change(rules.no_caller(), (state, _) => orders.abandon(edit state, key))
      "OK abandoned"
    }
    :stopped => listing(report.stopped(database.state()))
    :choices(key) => listing(report.choices(database.state(), key))
    :approve(stopped, pairs) => {
      id = database.change(rules.no_caller(), (state, tx) => {
        orders.approve(edit state, edit tx, releases, technician, stopped, pairs)
      })

      "OK {id}"
    }
    :recall(release) => {
      ended = database.change(rules.no_caller(), (state, _) => orders.recall(edit state, release))
      listing(report.recalled(ended))
    }
  }
}

fn listing(lines: [Text]) -> Text {
  var reply = "OK {lines.size}"
  for line in lines { reply.add("\n{line}") }
  reply
}
