// Compares the server with the plain model, at every stage and on drawn runs.
import server/scenarios
import ../harness/model { Request, Sent }
import ../harness/model_driver { Action, Actions, compare, Who }
import ../harness/server { with_server }

with scenarios

fn every_request() -> List<Request> {
  var requests: List<Request> = [
    :image,
    :block(2),
    :block(3),
    :running(true),
    :running(false),
    :own_backup,
    :cancel,
    :abandon,
    :choices,
  ]
  for sent in Sent.all { requests += [:memory(sent), :erase(sent), :read_back(sent)] }
  requests
}

// Few drawn runs would get this far by themselves.
fn stopped_and_approved(who: Who) -> List<Action> {
  [:order(who), :send(who, :latest, :memory(:imprecise)), :approve(who, :latest)]
}

test "every request gets the model's reply at every stage, beside another instrument's update" {
  set_time_limit(120s)
  go = Action.advance(:first)
  to_stage: List<Action> = each(
    [go],
    [go, go],
    [go, go, go],
    [go, go, go, go],
    [go, go, go, go, go],
    [go, :send(:first, :latest, :memory(:unfit))],
    [go, :send(:first, :latest, :cancel)],
    [go, go, :send(:first, :latest, :cancel)],
    [go, go, go, :send(:first, :latest, :abandon)],
  )

  request = each(every_request())
  with_server(
    () => compare(
      List.filled(3, Action.advance(:second))
        + to_stage
        + [:send(:second, :theirs, request), :send(:first, :latest, request)]
    )
  )
}

test "every request gets the model's reply while its table is edited, and once that's put back" {
  set_time_limit(120s)
  to_stage = List.filled(each(1..=5), Action.advance(:first))
  send = Action.send(:first, :latest, each(every_request()))
  with_server(() => compare(to_stage + [:edit_table, send, :edit_table, send]))
}

test "a recall gets the model's reply, whatever stage each of two instruments has reached" {
  set_time_limit(120s)
  to_stages = List.filled(each(0..=5), Action.advance(:second))
    + List.filled(each(0..=5), Action.advance(:first))
  with_server(
    () => compare(
      to_stages
        + [:recall(false), :recall(true), :send(:first, :latest, :own_backup), :order(:first)]
    )
  )
}

test "any run of requests and power failures gets the model's replies" (actions: Actions) {
  set_time_limit(120s)
  with_server(() => compare(actions))
}

test "every request gets the model's reply at every stage of an approved update" {
  set_time_limit(120s)
  to_stage = stopped_and_approved(:first) + List.filled(each(0..=4), Action.advance(:first))
  request = each(every_request())
  with_server(
    () => compare(
      to_stage + [
        :send(:first, :latest, request),
        :approve(:second, :theirs),
        :approve(:first, :latest),
        :approve(:first, :oldest),
      ]
    )
  )
}

test "any run that follows an approval for each instrument gets the model's replies" (
  actions: Actions,
) {
  set_time_limit(120s)
  with_server(() => compare(stopped_and_approved(:first) + stopped_and_approved(:second) + actions))
}
