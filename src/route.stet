// Where one transfer's replies go, and when that changes. It knows nothing of pieces, so a change
// of path can't touch them. `A` is an address.
//
// Only the packet with the highest number so far says where the phone is. If that's a new address,
// the address is put on trial, and replies stay on the old path until it echoes a random token.
// Nothing here runs on a timer, so whatever an address is sent, a packet has just asked for.
import json { Json }
import net
import ./transfer { PacketNumber }

// A crowded mobile network can take seconds to carry a packet.
const trial_time = 10s

// After this long without a new packet, a carrier may have given the address to someone else.
const trust_time = 30s

pub type Token = u64

// An address that has answered its challenge.
pub data Confirmed<A> { address: A, heard_at: MonotonicTime }

pub data Trial<A> { address: A, token: Token, began_at: MonotonicTime }

pub type Route<A: Equal + Plain> {
  pub readonly newest: PacketNumber,
  pub readonly newest_sender: A? = none,
  pub readonly current: Confirmed<A>? = none,
  pub readonly previous: Confirmed<A>? = none,
  pub readonly trial: Trial<A>? = none,
  pub readonly answered: ProofOnly<List<A>> = proof_only([]),
}
  // Replies only ever go to an address that has answered its challenge.
  claim if @current is some(path) { @answered.has(path.address) }
  claim if @previous is some(path) { @answered.has(path.address) }

  // A trial ends as soon as the phone is heard from somewhere else.
  claim if @trial is some(trial) { @newest_sender == trial.address }

// What the route needs to know of a packet whose tag has been checked.
pub data Packet<A> { sender: A, number: PacketNumber, answer: Token?, at: MonotonicTime }

pub type Turn =
  | challenged  // The address was put on trial.
  | confirmed   // It answered, and replies moved there.
  | abandoned   // It didn't answer in time, or the phone was heard from somewhere else first.
  | returned    // The phone came back to this confirmed address, and replies go there.

pub Turn is Json

// `challenge` is for the packet's sender.
pub data Decision<A> { challenge: Token? = none, turns: List<(Turn, A)> = [] }

// A route that trusts no address yet. Packets up to `newest` are late.
pub fn Route.new<A: Equal + Plain>(newest: PacketNumber) -> Route<A> { Route { newest } }

// Returns none if no confirmed address has been heard from lately.
pub fn Route.reply_address(self, now: MonotonicTime) -> A? {
  claim if result is some(address) { @answered.has(address) and @current?.address == address }
  claim (result is not none) == (@current is some(path) and now - path.heard_at < 30s)

  path = try @current
  if path.is_trusted(now) { path.address } else { none }
}

fn Confirmed.is_trusted(self, now: MonotonicTime) -> Bool { now - @heard_at < trust_time }

fn comes_by<A: Equal + Plain>(packet: Packet<A>, path: Confirmed<A>?) -> Bool {
  // The claims below call this too, so only this one would notice a mistake in it.
  claim result
    == (path is some(known) and known.address == packet.sender and packet.at - known.heard_at < 30s)

  path is some(known) and known.address == packet.sender and known.is_trusted(packet.at)
}

// Whether the address would still be confirmed at this time, if nothing more were heard.
pub spec fn Route.trusts(self, address: A, at: MonotonicTime) -> Bool {
  (@current is some(path) and path.address == address and at - path.heard_at < 30s)
    or (@previous is some(path) and path.address == address and at - path.heard_at < 30s)
}

pub fn Route.is_confirmed(self, address: A, now: MonotonicTime) -> Bool {
  claim result == @trusts(address, now)
  claim if result { @answered.has(address) }

  [@current, @previous].any(path => {
    path is some(known) and known.address == address and known.is_trusted(now)
  })
}

// Whether the packet brings back the token that its address was sent, in time.
pub fn Route.is_answered_by(self, packet: Packet<A>) -> Bool {
  @trial is some(trial)
    and trial.address == packet.sender
    and packet.answer == trial.token
    and packet.at - trial.began_at < trial_time
}

// `new_token` is used if the packet starts a trial, and has to be unpredictable.
pub fn Route.hear(edit self, packet: Packet<A>, new_token: Token) -> Decision<A> {
  spec is_late = packet.number <= old @newest
  spec answers_its_challenge = old @trial is some(trial)
    and trial.address == packet.sender
    and packet.answer == trial.token
    and packet.at - trial.began_at < 10s

  claim @newest == max(old @newest, packet.number)
  claim @newest_sender == if is_late { old @newest_sender } else { some(packet.sender) }

  // A late packet from an old address changes nothing, and gets nothing.
  claim if is_late and old @newest_sender != packet.sender {
    identical(self, old self) and result.challenge is none and result.turns.is_empty()
  }

  // Whatever arrives, replies never move away from where the phone was last known to be.
  claim @current == old @current or (@current is some(path) and @newest_sender == path.address)

  // An address is confirmed by its own token, in time, and in no other way.
  claim @answered
    == if answers_its_challenge { old @answered + [packet.sender] } else { old @answered }

  // An address gets 30 s more only by its answer, or by a new packet while it's still confirmed.
  claim every address: A, later: MonotonicTime {
    if @trusts(address, later) and not (old self).trusts(address, later) {
      address == packet.sender
        and later - packet.at < 30s
        and (answers_its_challenge or (not is_late and (old self).trusts(address, packet.at)))
    }
  }

  // The phone is followed. An answer moves the replies, and so does a new packet on the old path.
  // Any other new packet is either on the current path or is challenged.
  claim if answers_its_challenge { @current?.address == packet.sender }
  claim if not is_late and old @trial is none and comes_by(packet, old @previous) {
    @current?.address == packet.sender
  }

  claim if not is_late { comes_by(packet, @current) or result.challenge is not none }

  // A token is only ever shown to the address that it tests.
  claim if result.challenge is some(token) {
    @trial is some(trial) and trial.address == packet.sender and trial.token == token
  }

  claim if @trial is some(trial) and old @trial != trial {
    not is_late and trial.token == new_token and trial.began_at == packet.at
  }

  is_new = packet.number > @newest
  if is_new {
    @newest = packet.number
    @newest_sender = packet.sender
  }

  here = Confirmed { address: packet.sender, heard_at: packet.at }
  if @trial is some(trial)
      and trial.address == packet.sender
      and packet.at - trial.began_at < trial_time {
    // The answer itself may be late, if a piece on the same path overtook it.
    if packet.answer != trial.token {
      return Decision { challenge: if is_new { trial.token } else { none } }
    }

    @trial = none
    @answered = proof_only(@answered + [packet.sender])
    @previous = replace(edit @current, here)
    return Decision { turns: [(:confirmed, packet.sender)] }
  }

  var decision = Decision<A> {}
  if not is_new { return decision }

  abandoned = @trial.take()
  if abandoned is some(trial) { decision.turns.push((:abandoned, trial.address)) }

  if comes_by(packet, @current) {
    @current = here
    if abandoned is not none { decision.turns.push((:returned, packet.sender)) }
  } else if comes_by(packet, @previous) {
    @previous = replace(edit @current, here)
    decision.turns.push((:returned, packet.sender))
  } else {
    @trial = Trial { address: packet.sender, token: new_token, began_at: packet.at }
    decision.challenge = new_token
    decision.turns.push((:challenged, packet.sender))
  }

  decision
}

// Nothing calls this. It's here for its claim, that a trial's token makes no difference to what any
// other address is told, or to where the replies go.
pub fn keeps_token_secret(
  edit route: Route<net.Peer>,
  packet: Packet<net.Peer>,
  new_token: Token,
  other_token: Token,
) -> Bool fails nothing {
  claim result

  trial = route.trial else return true
  if trial.address == packet.sender { return true }
  var other = Route { ..route, trial: Trial { ..trial, token: other_token } }
  route.hear(packet, new_token) == other.hear(packet, new_token) and route.current == other.current
}
