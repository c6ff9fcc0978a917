// Scenes about what the committee may give as a reason.
import server/scenarios { anonymous }
import ./scenes { correct, federation, make_draft, publish, set_override, with_server }

with scenarios

const unreadable: List<Text> = [" ", "\u{200b}", "\u{0}", "..."]

test "an override or a correction needs a reason that can be read" {
  with_server(() => {
    root = federation().root
    _ = make_draft(root, 2027)
    for reason in unreadable {
      refusal = set_override(root, 2027, "solo", 1300, reason)
      expect refusal.status() == 400 and refusal.text_at("field") == "reason"
    }

    expect root.get("/drafts/2027").int_at("revision") == 1
    expect set_override(root, 2027, "solo", 1300, "新帆").status() == 200
    expect publish(root, 2027, 2).status() == 201

    for reason in unreadable {
      refusal = correct(root, "solo", 1300, reason: reason)
      expect refusal.status() == 400 and refusal.text_at("field") == "reason"
    }

    expect correct(root, "solo", 1300, reason: "新帆").status() == 201
    expect anonymous().get("/lists/2027").int_at("corrections.size") == 1
  })
}
