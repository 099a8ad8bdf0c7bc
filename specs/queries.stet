// Says, for claims, which of a caller's questions have no mistakes.

part of barge

// The query is for the coming month, and the forecast is sound until its last crossing ends.
spec fn Barge.can_answer(self, query: Query) -> Bool {
  @now <= query.latest <= @now + 31 * 24 * 60
    and query.trip_end <= @now + 31 * 24 * 60
    and all_run_forward(query.rain.showers)
    and is_table_for(query.tides, @now, query.latest + query.channel.minutes)
    and is_hourly(query.tides, @now, query.latest + query.channel.minutes)
}

spec fn Barge.can_plan_route(self, route: Route) -> Bool {
  route.stops.size > 0 and every stop in route.stops {
    @can_answer(Query.for_stop(stop, route))
      and every offered in stop.loads { @knows(offered.load) }
  }
}
