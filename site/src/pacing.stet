// Times a move as it's played out: the boat rows, and if that ends a round, the nets come in.

const rowing_time = 650ms
const hauling_time = 1400ms

var rowing_since = Clock.monotonic()
var hauling_since = Clock.monotonic()

pub live is_rowing = row_out.running
pub live is_hauling = haul_in.running

pub action row_out(ends_round: Bool) {
  restart if running

  @rowing_since = Clock.monotonic()
  await sleep(rowing_time)
  if ends_round { haul_in() }
}

action haul_in() {
  restart if running

  @hauling_since = Clock.monotonic()
  await sleep(hauling_time)
}

// Cuts both short, for a game that's about to be replaced or has been.
pub fn stop() {
  row_out.stop()
  haul_in.stop()
}

pub fn fraction_rowed() -> F64 { fraction_of(rowing_time, @rowing_since) }

pub fn fraction_hauled() -> F64 { fraction_of(hauling_time, @hauling_since) }

fn fraction_of(whole: Duration, since: MonotonicTime) -> F64 {
  min(F64((Clock.monotonic() - since).ms()) / F64(whole.ms()), 1.0)
}
