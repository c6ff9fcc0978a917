import server/scenarios { anonymous }
import ./scenes { log_in, sign_up, with_server }

with scenarios

test "the committee adds a club once, and appoints and dismisses its secretaries" {
  with_server(() => {
    (root, ann) = (log_in("root"), sign_up("ann"))
    club = `{"code":"north","name":"North SC"}`
    expect ann.post("/clubs", club).status() == 403
    expect root.post("/clubs", club).status() == 201
    expect root.post("/clubs", club).text_at("error") == "taken"
    expect anonymous().get("/clubs").json_at("clubs.0") == club

    expect ann.put("/clubs/north/secretaries/ann", "").status() == 403
    expect root.put("/clubs/south/secretaries/ann", "").status() == 404
    expect root.put("/clubs/north/secretaries/ann", "").status() == 204
    expect root.get("/clubs/north/secretaries").json_at("secretaries") == `["ann"]`
    expect root.delete("/clubs/north/secretaries/ann").status() == 204
    expect root.get("/clubs/north/secretaries").json_at("secretaries") == "[]"
  })
}
