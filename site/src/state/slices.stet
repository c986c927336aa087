// Long work is done in slices with a rest between them, so that a drag stays smooth.

pub fn is_tired(rested_at: MonotonicTime) -> Bool { Clock.monotonic() - rested_at > 8ms }

pub fn rest() -> MonotonicTime {
  await sleep(1ms)
  Clock.monotonic()
}
