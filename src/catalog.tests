import keys
import server/scenarios
import ./shop { admin, hire, with_server }

with scenarios
with Keys, keys.KeyChecks = shop.secrets()

test "an admin adds each paper and ink once, and everyone can list them" {
  with_server(() => {
    path = each("/papers", "/inks")
    ann = hire("ann", "sales")
    expect ann.post(path, `{"name":"Ivory"}`).status() == 403
    expect admin().post(path, `{"name":"Ivory"}`).status() == 201
    expect admin().post(path, `{"name":"Ivory"}`).text_at("code") == "name_taken"
    expect ann.get(path).json_at("items") == `[{"id":1,"name":"Ivory"}]`
  })
}
