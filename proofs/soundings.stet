// Shows that the soundings taken while the barge waits tell just which crossings are clear.

part of barge

spec fn Barge.has_sounding(self, sounding: Sounding, minute: Int, route: Route) -> Bool {
  @flotation_at(minute, route.rain.showers) is some(flotation)
    and sounding.deepest_mm == flotation.deepest_mm
    and has_tide_of_at_least(route, minute, sounding.tide_mm)
    and not has_tide_of_at_least(route, minute, sounding.tide_mm + 1)
}

proof fn is_clear_by_soundings(
  barge: Barge,
  soundings: [Sounding],
  wait: Int,
  channel: Channel,
  route: Route,
) {
  require every at, sounding in soundings { barge.has_sounding(sounding, barge.now + at, route) }
  claim if 0 <= wait and wait + channel.minutes < soundings.size {
    barge.is_clear_at(barge.now + wait, channel, route) == channel.is_safe(soundings, wait)
  }
}
