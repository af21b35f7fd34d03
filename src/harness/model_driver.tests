// Takes the server and the plain model through the same actions. It takes the usual files.
import ./clients { approve, order, recall, sign_in }
import ./model { Instrument, Request }
import ./server { cut_power_and_restart, Files, restart }
import ./table_editor { edited }
import ../samples

pub type Who = first | second

// The update that a request names: the instrument's latest or oldest, or the other one's latest.
pub type Named = latest | oldest | theirs

pub type Action =
  | advance(Who)  // Orders an update, or takes the open one to its next stage.
  | order(Who)
  | send(Who, Named, Request)
  | approve(Who, Named)
  | recall(is_new: Bool)
  | edit_table  // Gives release 2.0 another fill, or puts the first one back.
  | lose_power

pub type Actions = List<Action> where it.size <= 24

// Takes each action on both the server and the model, and compares every reply in full.
pub fn compare(actions: [Action]) {
  var models: List<Instrument> = [Instrument { serial: "B1001" }, Instrument { serial: "B1002" }]
  for action in actions {
    match action {
      :advance(who) => {
        edit own = models[Int(who)]
        if own.open() is some(update) {
          compare_request(edit own, update.id, update.next_request())
        } else {
          compare_order(edit own)
        }
      }
      :order(who) => compare_order(edit models[Int(who)])
      :send(who, named, request) => {
        id = id_named(models, who, named)
        compare_request(edit models[Int(who)], id, request)
      }
      :approve(who, named) => {
        id = id_named(models, who, named)
        compare_approval(edit models[Int(who)], id)
      }
      :recall(true) => compare_recall(edit models)
      :recall(false) => expect sign_in("ann").send("RECALL MX5 1.4") == "OK 0"
      :edit_table => {
        for edit own in models { own.fill = ~own.fill }
        restart(Files { table: edited(samples.new_layout(), [:fill(models[0].fill)]) })
      }
      :lose_power => cut_power_and_restart()
    }

    for own in models { expect sign_in(own.serial).send("STATUS") == own.status() }

    stopped = models.filter_map(own => own.stopped_line())
    expect sign_in("ann").send("STOPPED").lines()[1..].join("\n") == stopped.join("\n")
  }

  for edit own in models {
    history = sign_in("ann")
      .send("HISTORY {own.serial}")
      .lines()[1..]
      .map(line => "{line.cut_text(" MX5").0} {(line.cut_text(", from ").1 else "").cut(',').0}")
    expect history == own.updates.map(update => "{update.id} {update.stage} {update.from else ""}")
    for id in own.updates.map(update => copy update.id) { compare_request(edit own, id, :backup) }
  }
}

fn id_named(models: [Instrument], who: Who, named: Named) -> Text {
  update = match named {
    :latest => models[Int(who)].updates.last()
    :oldest => models[Int(who)].updates.first()
    :theirs => models[1 - Int(who)].updates.last()
  }

  update?.id else "none"
}

fn compare_approval(edit own: Instrument, id: Str) {
  reply = sign_in("ann").send("APPROVE {own.serial} {id} reference=342")
  if own.refusal_to_approve(id) is some(refusal) {
    expect reply == refusal
  } else {
    expect reply.starts_with("OK ")
    own.updates.push(model.Update { id: reply.trim_prefix("OK "), from: id })
  }
}

fn compare_recall(edit models: [Instrument]) {
  var lines = List<Text>()
  for edit own in models {
    if own.recall() is some(line) { lines.push("\n{line}") }
  }

  expect recall() == "OK {lines.size}{lines.join("")}"
}

fn compare_order(edit own: Instrument) {
  if own.open() is some(update) {
    expect sign_in("ann").send("ORDER {own.serial} MX5 2.0") == "ERR busy {update.id}"
  } else {
    own.updates.push(model.Update { id: order(own.serial) })
  }
}

fn compare_request(edit own: Instrument, id: Str, request: Request) {
  sender = if request is :backup | :cancel | :abandon | :choices { "ann" } else { copy own.serial }
  reply = sign_in(sender).send(own.line(id, request))
  expect reply == own.reply(id, request)
}
