// Answers the requests that save nothing, from what's stored.
import net
import server/saved_state
import server/store
import ./couriers { Couriers }
import ./logging
import ./sending
import ./state { Arrival, database, State }
import ./transfer { TransferId }
import ./wire { Reply }

type Verdict = reply(Reply) | acknowledge | needs_change

pub type Judged { arrival: Arrival, verdict: Verdict }

// A request that needs what can't be read is logged and left out.
pub fn judge_batch(take batch: List<Arrival>) -> List<Judged> {
  claim never uses saved_state.Database.change

  saved = database.state()
  var verdicts = store.read_state(
    saved,
    state => batch.map(arrival => some(judge(state, arrival))),
  ) catch _ {
    batch.map(arrival => judge_if_readable(saved, arrival))
  }

  var judged = List<Judged>()
  for at, arrival in take batch {
    if verdicts[at].take() is some(verdict) { judged.push(Judged { arrival, verdict }) }
  }

  judged
}

fn judge_if_readable(saved: Frozen<State>, arrival: Arrival) -> Verdict? {
  store.read_state(saved, state => some(judge(state, arrival))) catch e {
    logging.unreadable(arrival, "{e}")
    none
  }
}

fn judge(saved: State, arrival: Arrival) -> Verdict {
  spec id = arrival.request.header.id
  spec message = arrival.request.message

  // A request is told just what it would be in a change, and needs one only if it has something to
  // save.
  claim match result {
    :reply(reply) => saved.may_reply(id, message, reply)
    :acknowledge => saved.would_accept(id, message) and saved.is_repeat(arrival)
    :needs_change => saved.would_accept(id, message) and not saved.is_repeat(arrival)
  }

  match saved.reply_without_change(arrival.request.header.id, arrival.request.message) {
    some(reply) => :reply(reply)
    none => if saved.is_repeat(arrival) { :acknowledge } else { :needs_change }
  }
}

// Two kinds of refusal wait too. The open or the pieces that were sent just before such a request
// may still be waiting to be saved, and would make it good.
pub fn Judged.waits_its_turn(self) -> Bool {
  @verdict is :needs_change | :reply(:refused(:unknown | :bad_piece))
}

pub fn Judged.into_arrival(take self) -> Arrival { take @arrival }

// A request that needs a change gets no reply.
pub fn answer_from_store(socket: net.Socket, fleet: Couriers, take batch: List<Judged>) {
  claim never uses saved_state.Database.change

  var answered = List<Arrival>(), replies = List<Reply?>(), repeated = Set<TransferId>()
  for judged in take batch {
    Judged { arrival, verdict } = take judged
    match take verdict {
      :reply(reply) => {
        answered.push(arrival)
        replies.push(reply)
      }
      :acknowledge => repeated.add(arrival.request.header.id)
      :needs_change => {}
    }
  }

  sending.answer_batch(socket, fleet, answered, replies, repeated)
}
