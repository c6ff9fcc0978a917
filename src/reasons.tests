// Scenes about what the committee may give as a reason.
import json
import server/scenarios { anonymous }
import ./scenes { federation, with_server }

with scenarios

const unreadable: List<Text> = [" ", "\u{200b}", "\u{0}", "..."]

test "an override or a correction needs a reason that can be read" {
  with_server(() => {
    root = federation().root
    _ = root.put("/drafts/2027", `{"reference":"laser"}`)
    for reason in unreadable {
      body = json.object().put("number", 1300).put("reason", reason)
      refusal = root.put("/drafts/2027/overrides/solo", body.finish())
      expect refusal.status() == 400 and refusal.text_at("field") == "reason"
    }

    expect root.get("/drafts/2027").int_at("revision") == 1
    expect root.put("/drafts/2027/overrides/solo", `{"number":1300,"reason":"新帆"}`).status()
      == 200
    expect root.post("/drafts/2027/publish", `{"revision":2}`).status() == 201

    for reason in unreadable {
      body = json.object().put("boat", "solo").put("number", 1300).put("reason", reason)
      refusal = root.post("/corrections", body.finish())
      expect refusal.status() == 400 and refusal.text_at("field") == "reason"
    }

    expect root.post("/corrections", `{"boat":"solo","number":1300,"reason":"新帆"}`).status()
      == 201
    expect anonymous().get("/lists/2027").int_at("corrections.size") == 1
  })
}
