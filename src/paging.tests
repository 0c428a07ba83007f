import server/scenarios { day, TestClient, wait }
import ./scenes { add_spot, hire, log_in, with_server }

with scenarios

// Follows a list of three to its end, two items at a time, and returns their ids.
fn ids_in_pages(client: TestClient, path: Str) -> List<Text> {
  first = client.get("{path}limit=2")
  second = client.get("{path}limit=2&from={first.text_at("next")}")
  expect first.int_at("items.size") == 2 and second.int_at("items.size") == 1
  expect second.json_at("next") == "null"
  [first.text_at("items.0.id"), first.text_at("items.1.id"), second.text_at("items.0.id")]
}

test "spots and the roster come in pages, earliest first" {
  with_server(() => {
    office = log_in("office")
    spots = [0, 900, 1_800].map(meters => add_spot(office, "Stop", meters))
    pitches = List.filled_by(
      3,
      at => hire(office, "promoter{at}").claim_pitch(spots[at], "evening").text_at("id"),
    )
    expect ids_in_pages(office, "/spots?") == spots
    expect ids_in_pages(office, "/roster?date=2027-03-01&shift=evening&") == pitches
  })
}

test "a promoter's pitches and payouts come in pages, latest first" {
  with_server(() => {
    office = log_in("office")
    (ada, market) = (hire(office, "ada"), add_spot(office, "Market", 0))
    var pitches = List<Text>(), payouts = List<Text>()
    for _ in 0..3 {
      pitches.push(ada.claim_pitch(market, "morning").text_at("id"))
      wait(day)
      payouts.push(office.post("/promoters/{ada.id}/payouts", "").text_at("id"))
    }

    expect ids_in_pages(ada.client, "/promoters/{ada.id}/pitches?") == pitches.reversed()
    expect ids_in_pages(ada.client, "/promoters/{ada.id}/payouts?") == payouts.reversed()
  })
}

test "a page's limit is from 1 to 1,000" {
  with_server(() => {
    office = log_in("office")
    expect [0, 1, 1_000, 1_001].map(limit => office.get("/spots?limit={limit}").status())
      == [400, 200, 200, 400]
  })
}
