// Why each class has its share of a terminal's slots, however they're split into bursts.

part of terminal

proof fn slots_add_up(
  first: Terminal,
  second: Terminal,
  third: Terminal,
  some_slots: Int,
  more: Int,
) {
  require second.is_set_up_as(first) and third.is_set_up_as(first) and some_slots >= 0 and more >= 0
  require second.has_sent(some_slots, first) and third.has_sent(more, second)
  claim third.has_sent(some_slots + more, first)

  spec ordinary_slots = first.ordinary_among(some_slots)
  spec urgent_slots = some_slots - ordinary_slots
  prove 0 <= ordinary_slots <= some_slots and 0 <= second.ordinary_among(more) <= more
  whole_slots_come_off(first.waiting(:urgent).size, urgent_slots, first.network.slot_payload())
  whole_slots_come_off(first.waiting(:ordinary).size, ordinary_slots, first.network.slot_payload())
  prove second.slots_needed(:urgent) == max(first.slots_needed(:urgent) - urgent_slots, 0)
  prove second.slots_needed(:ordinary) == max(first.slots_needed(:ordinary) - ordinary_slots, 0)
  prove first.ordinary_among(some_slots + more) == ordinary_slots + second.ordinary_among(more)
}

proof fn each_class_has_its_share(earlier: Terminal, later: Terminal, slots: Int) {
  require later.is_set_up_as(earlier) and slots >= 0 and later.has_sent(slots, earlier)
  claim later.has_served(:ordinary, slots / 9, earlier)
  claim later.has_served(:urgent, 8 * slots / 9, earlier)

  // Each class has its share of the slots, or all that it needs.
  prove earlier.ordinary_among(slots) >= min(slots / 9, earlier.slots_needed(:ordinary))
  prove slots - earlier.ordinary_among(slots) >= min(8 * slots / 9, earlier.slots_needed(:urgent))
}

proof fn whole_slots_come_off(bytes: Int, slots: Int, payload: Int) {
  require bytes >= 0 and slots >= 0 and payload > 0
  claim max(bytes - slots * payload, 0).ceil_div(payload) == max(bytes.ceil_div(payload) - slots, 0)
}
