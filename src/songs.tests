import server/scenarios { TestClient }
import ./helpers/people { hire }
import ./helpers/requests { new_riddim, new_song, record }
import ./main { with_server }

with scenarios

test "a riddim lists its own songs" {
  with_server(() => {
    tubby = hire("tubby", :engineer)
    (riddim, other) = (new_riddim(tubby), new_riddim(tubby))
    (song, _) = (new_song(tubby, riddim), new_song(tubby, other))
    expect tubby.get("/songs/{song}").text_at("riddim") == riddim
    expect tubby.get("/riddims/{riddim}/songs").json_at("items")
      == "[{tubby.get("/songs/{song}").body}]"
    expect tubby.post("/riddims/nothing/songs", `{"name":"Lost"}`).status() == 404
  })
}

test "a riddim can only be deleted once it has no songs and no recordings" {
  with_server(() => {
    tubby = hire("tubby", :engineer)
    riddim = new_riddim(tubby)
    song = new_song(tubby, riddim)
    expect tubby.delete("/riddims/{riddim}").text_at("error") == "in_use"
    expect tubby.delete("/songs/{song}").status() == 204

    recording = record(tubby, riddim, 0, "aa")
    expect tubby.delete("/riddims/{riddim}").text_at("error") == "in_use"
    expect tubby.delete("/recordings/{recording}").status() == 204

    expect tubby.delete("/riddims/{riddim}").status() == 204
    expect tubby.get("/riddims/{riddim}").status() == 404
  })
}
