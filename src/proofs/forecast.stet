// Facts about a forecast's level, which need an induction or are about rounding.
part of forecast

proof fn level_fits(counts: Counts, traffic: Traffic, van: VanCall?, minute: Int) {
  require traffic.current.are_sound() and traffic.next.are_sound()
  claim 0.0 <= level_at(counts, traffic, van, minute) <= F64(counts.bikes + counts.docks)

  if minute > 0 { level_fits(counts, traffic, van, minute - 1) }
}

proof fn rounding_keeps_load(level: F64, bikes: BikesLeft, usable: Size) {
  require 0.0 <= level <= F64(usable), usable <= 2 * max_count

  spec after = (level + F64(bikes)).clamp(0.0, F64(usable)).round().to_int_clamped(0, usable)
  claim after >= min(bikes, usable)
  claim usable - after >= min(-bikes, usable)
}

proof fn load_is_there(counts: Counts, traffic: Traffic, call: VanCall) {
  require traffic.current.are_sound() and traffic.next.are_sound()

  spec usable = counts.usable_docks()
  spec minute = max(call.minute, 1)
  spec after = level_at(counts, traffic, call, minute).round().to_int_clamped(0, usable)
  claim after >= min(call.bikes, usable) and usable - after >= min(-call.bikes, usable)

  level_fits(counts, traffic, call, minute - 1)
  rates = if minute <= traffic.next_from { traffic.current } else { traffic.next }
  before = level_at(counts, traffic, call, minute - 1)
  rounding_keeps_load(
    (before + net_returns_per_hour(counts, rates) / 60.0).clamp(0.0, F64(usable)),
    call.bikes,
    usable,
  )
}
