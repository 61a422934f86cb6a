// Thins out a flood of copied lists. Anyone can send one, and a list takes several times as long to
// answer as any other request.
//
// After a first burst, one copy is answered in each batch. A batch has just one request until the
// server falls behind, so a copy is dropped only then.
import ./wire { Header, Request }

const max_burst = 100

// These take about 5 MB. Forgetting them only has each answered once more.
const max_remembered = 65_536

pub type Copies {
  seen: Set<(Header, u64)> = Set(),  // by what's signed, since an address may be forged
  allowance: Int = max_burst,
}

pub fn Copies.new() -> Copies { Copies {} }

pub fn Copies.begin_batch(edit self) { @allowance = min(@allowance + 1, max_burst) }

pub fn Copies.admits(edit self, request: Request) -> Bool {
  // Nothing is dropped but a list that has come before.
  claim result or (request.message is :list(lowest) and (old @seen).has((request.header, lowest)))

  :list(lowest) = request.message else return true
  if @seen.size >= max_remembered { @seen.clear() }
  if @seen.add((request.header, lowest)) { return true }
  if @allowance == 0 { return false }
  @allowance -= 1
  true
}
