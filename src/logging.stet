// What the log says of requests that get no reply.
import error
import tasks
import ./state { Arrival }

const min_interval = 1s

pub fn unreadable(arrival: Arrival, reason: LogLine) {
  if tasks.is_canceled() { return }
  courier = arrival.request.header.id.courier
  Log.line("courier {courier} gets no reply, because stored data can't be read: {reason}")
}

pub fn stopped(arrival: Arrival, report: tasks.StopReport) {
  if report.code is some(code) {
    unreadable(arrival, "{code}")
  } else {
    Log.line("courier {arrival.request.header.id.courier} gets no reply: {report}")
  }
}

// A full disk fails every change, so this logs only one error in each interval.
pub type StoreErrors { logged_at: MonotonicTime? = none }

pub fn StoreErrors.new() -> StoreErrors { StoreErrors {} }

pub fn StoreErrors.log(edit self, store_error: error.Error) {
  now = Clock.monotonic()
  if @logged_at is some(earlier) and now - earlier < min_interval { return }
  Log.line("can't save what has arrived: {store_error}")
  @logged_at = now
}
