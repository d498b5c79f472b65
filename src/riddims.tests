import server/scenarios { TestClient }
import ./helpers/people { hire }
import ./helpers/requests { new_riddim, sleng_teng }
import ./main { with_server }

with scenarios

test "a riddim is mono unless it says otherwise" {
  with_server(() => {
    riddim = hire("tubby", :engineer).post("/riddims", sleng_teng)
    expect riddim.status() == 201
    expect riddim.json_at("format") == `{"sample_rate":48000,"encoding":"s24le","channels":1}`
  })
}

test "a riddim needs a name and a known format" {
  with_server(() => {
    tubby = hire("tubby", :engineer)
    for (good, bad) in [("Sleng Teng", " "), ("48000", "0"), ("s24le", "mp3")] {
      expect tubby.post("/riddims", sleng_teng.replace(good, bad)).status() == 400
    }
  })
}

test "riddims are listed in pages, oldest first" {
  with_server(() => {
    tubby = hire("tubby", :engineer)
    ids = List.filled_by(3, _ => new_riddim(tubby))
    first = tubby.get("/riddims?limit=2")
    last = tubby.get("/riddims?limit=2&cursor={first.text_at("next")}")
    expect [first.text_at("items.0.id"), first.text_at("items.1.id"), last.text_at("items.0.id")]
      == ids
    expect last.json_at("next") == "null"
  })
}
