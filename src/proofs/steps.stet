// Why a plan's slots and places are those that the three steps of planning gave out.

part of request

internal proof fn steps_add_up(requests: [Request]) {
  claim requests.sum(request => request.granted())
    == slots_by_guarantee(requests) + urgent_slots(requests) + extra_slots(requests)
  claim requests.count(request => request.granted() > 0)
    == places_by_guarantee(requests) + urgent_places(requests) + extra_places(requests)
}

internal proof fn the_others_need_places(requests: [Request]) {
  claim requests.count(request => request.needs_place())
    == requests.size - places_by_guarantee(requests) - urgent_places(requests)
  claim every request in requests {
    if request.needs_place() {
      places_by_guarantee(requests) + urgent_places(requests) < requests.size
    }
  }
}
