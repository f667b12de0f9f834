import ./fixtures { Few, leads_of, requests_for }

test "places by need go to the largest demands, and then to the smallest leads" (
  crowd: List<(Few, Few, Bool)>,
  few: Few,
  seed: u32,
) {
  if crowd.is_empty() { return }

  leads = leads_of(crowd.map(((_, lead, _)) => Int(lead)))
  requests = requests_for(crowd.map(((more, _, has_place)) => (2 + more, Int(has_place))))
  line = List.filled_by(crowd.size, at => Size(at))
  var lots = random.new(seed)
  chosen = neediest(requests, leads, line, 1 + few, edit lots)
  needs = crowd.map(((more, lead, _)) => (-more, lead))
  expected = line.filter(at => not crowd[at].2).map(at => needs[at]).sorted()
  expect chosen.map(at => needs[at]).sorted() == expected.first_items(1 + few)
  expect Set.of(chosen).size == chosen.size and chosen.all(at => not crowd[at].2)
}
