test "only reports that are taken at face value waste slots" {
  set_time_limit(120s)
  expect simulate_islands(is_naive: false).empty_slots == 0
  expect simulate_islands(is_naive: true).empty_slots > 0
}
