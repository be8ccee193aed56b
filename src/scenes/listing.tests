// The lists of what's hidden, and of edits.
import json { Json }
import server/scenarios { TestClient }
import ../full_size { add_core, hangar }
import ../items { Name, Point }
import ../samples {
  block, box, line, point, raise_hangar, set_building, set_point, set_stretch, set_tower, stretch,
  tower,
}
import ./airports {
  open_full_size_with_stretch, open_full_size_with_two_towers, open_small_airport, Team,
}
import ./steps {
  approve, blockers, hold, kill_and_restart, lists_runway, parts, reject, submit, with_server,
}

with scenarios

data ListedEdit { id: Text }
data EditsPage is Json { edits: List<ListedEdit>, next: Text? }

// The ids on one page of edits, and its `next`.
fn page_of_edits(designer: TestClient, query: Str) -> (List<Text>, Text?) {
  page = json.decode<EditsPage>(designer.get("/edits?{query}").body)
  (page.edits.map(each => each.id), page.next)
}

test "hidden points are listed with whoever hid them, and outlast a crash" {
  with_server(() => {
    Team { ada, pat, .. } = open_small_airport()
    _ = submit(pat, set_point("apron", none, Point { ..point(300), required: false }))
    expect pat.get("/hidden").body == `{"hidden":[],"hidden_stretches":[]}`
    expect submit(ada, set_building("shed", none, block(200, 20))).status() == 201

    kill_and_restart()
    listed = pat.get("/hidden")
    expect listed.int_at("hidden.size") == 1 and listed.text_at("hidden.0.point") == "apron"
    expect listed.int_at("hidden.0.eye_height_needed") == 61
    expect listed.text_at("hidden.0.blocked_by.0.caused_by.author") == "ada"
  })
}

test "optional stretches go in though they're hidden, and are listed by name" {
  with_server(() => {
    Team { ada, pat, .. } = open_full_size_with_stretch()
    shed = box(100_000, 140_000, -220_000, -200_000, 30_000)
    expect submit(ada, set_building("shed", none, shed)).status() == 201

    taxiway = stretch(line((0, -300_000, 0), (500_000, -800_000, 5000)), required: false)
    added = submit(pat, set_stretch("taxiway", none, taxiway))
    expect added.status() == 201 and added.json_at("hid_stretches") == `["taxiway"]`
    expect submit(pat, set_stretch("taxiway", taxiway, stretch(taxiway.line))).status() == 202

    lane = stretch(line((0, -210_000, 0), (300_000, -210_000, 0)), required: false)
    expect submit(pat, set_stretch("lane", none, lane)).status() == 201

    listed = pat.get("/hidden")
    expect listed.int_at("hidden_stretches.size") == 2 and listed.json_at("hidden") == "[]"
    expect listed.text_at("hidden_stretches.0.stretch") == "lane"
    expect listed.json_at("hidden_stretches.0.parts") == parts([(100_000, 147_000)])
    expect listed.json_at("hidden_stretches.0.eye_height_needed") == "null"
    expect listed.json_at("hidden_stretches.0.blocked_by.0.eye_height_needed") == "null"
    expect listed.text_at("hidden_stretches.1.stretch") == "taxiway"
    expect listed.int_at("hidden_stretches.1.length") == 707_107
    expect listed.json_at("hidden_stretches.1.parts") == parts([(353_554, 443_997)])
    expect listed.int_at("hidden_stretches.1.eye_height_needed") == 48_334
  })
}

test "shadows that overlap make one part, and the height that's needed is the lowest that clears" {
  with_server(() => {
    Team { lea, ada, tom, .. } = open_full_size_with_stretch()
    for change in [
      add_core(),
      set_building("annex", none, box(30_000, 60_000, 400_000, 420_000, 30_000)),
      set_building("hangar", none, box(-300_000, -150_000, 400_000, 480_000, 25_000)),
    ] {
      expect approve(lea, submit(ada, change)).status() == 200
    }

    listed = lea.get("/hidden")
    runs = [(900_000, 1_250_000), (1_522_858, 1_620_000)]
    expect lists_runway(listed, "hidden_stretches", runs, 63_158)
    expect blockers(listed) == [
      ("annex", 1_557_143, 1_620_000, 63_158),
      ("core", 1_522_858, 1_576_000, 59_662),
      ("hangar", 900_000, 1_250_000, 62_501),
    ]

    expect submit(tom, set_tower(tower(45_000), tower(63_157))).status() == 201
    expect blockers(lea.get("/hidden")) == [("annex", 1_557_143, 1_614_287, 63_158)]
    expect submit(tom, set_tower(tower(63_157), tower(63_158))).status() == 201
    expect lea.get("/hidden").json_at("hidden_stretches") == "[]"
  })
}

test "edits are listed newest first, in pages or by status" {
  with_server(() => {
    Team { lea, ada, .. } = open_small_airport()
    id = submit(ada, raise_hangar(30)).text_at("id")
    held = lea.get("/edits?status=held")
    expect held.int_at("edits.size") == 1 and held.text_at("edits.0.id") == id

    first = lea.get("/edits?limit=3")
    rest = lea.get("/edits?from={first.text_at("next")}")
    expect first.text_at("edits.0.id") == id
    expect rest.int_at("edits.size") == 1 and rest.text_at("edits.0.author") == "tom"
  })
}

test "paging through held edits goes on after the page's last edit has been decided" {
  with_server(() => {
    Team { lea, ada, .. } = open_full_size_with_two_towers()
    names: List<Name> = ["a", "b", "c"]
    held = names.map(name => hold(ada, set_building(name, none, hangar())))
    ids = held.map(each => each.text_at("id"))
    (newest, some(next)) = page_of_edits(lea, "status=held&limit=2") else panic("there's no `next`")
    expect newest == [ids[2], ids[1]]

    expect reject(lea, held[1]).status() == 200
    (rest, after_rest) = page_of_edits(lea, "status=held&limit=2&from={next}")
    expect rest == [ids[0]] and after_rest is none
    expect page_of_edits(lea, "status=rejected").0 == [ids[1]]
    for query in ["limit=0", "limit=201", "status=open"] {
      expect lea.get("/edits?{query}").status() == 400
    }
  })
}
