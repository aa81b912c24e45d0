// Imprints and their sales.
import ../main { with_server }
import ./helpers/calls { add_imprint, add_publisher, admin, sell }

with main

test "an imprint's sales are recorded, corrected and removed" {
  with_server(() => {
    (alder, birch) = (add_publisher("Alder"), add_publisher("Birch"))
    wren = add_imprint("Wren", alder)
    sell(wren, "2027-01-01", birch)
    sell(wren, "2026-01-01", birch)
    sell(wren, "2027-01-01", alder)
    expect alder.client.get("/imprints/1").json_at("sales")
      == `[{"date":"2026-01-01","buyer_id":2},{"date":"2027-01-01","buyer_id":1}]`

    expect admin().delete("/imprints/1/sales/2026-01-01").status() == 204
    expect admin().put("/imprints/1", `{"name":"Wren Books","first_owner_id":2}`).status() == 204
    expect alder.client.get("/imprints/1").int_at("sales.size") == 1
    expect alder.client.get("/imprints").json_at("items")
      == `[{"id":1,"name":"Wren Books","first_owner_id":2}]`
  })
}

test "a sale needs an administrator, an imprint, a buyer and a date" {
  with_server(() => {
    alder = add_publisher("Alder")
    _ = add_imprint("Wren", alder)
    _ = add_imprint("Lark", alder)
    expect alder.client.put("/imprints/1/sales/2027-01-01", `{"buyer_id":1}`).status() == 403
    expect admin().put("/imprints/9/sales/2027-01-01", `{"buyer_id":1}`).status() == 404
    expect admin().put("/imprints/1/sales/2027-01-01", `{"buyer_id":9}`).status() == 422
    expect admin().put("/imprints/1/sales/2027-02-29", `{"buyer_id":1}`).status() == 404
    expect admin().put("/imprints/1/sales/0000-01-01", `{"buyer_id":1}`).status() == 400
    expect admin().put("/imprints/2", `{"name":"Wren","first_owner_id":1}`).status() == 409
  })
}

test "an imprint needs a name of its own, and an owner that exists" {
  with_server(() => {
    _ = add_imprint("Wren", add_publisher("Alder"))
    taken = admin().post("/imprints", `{"name":"Wren","first_owner_id":1}`)
    expect taken.status() == 409 and taken.text_at("code") == "name_taken"
    unowned = admin().post("/imprints", `{"name":"Lark","first_owner_id":9}`)
    expect unowned.status() == 422 and unowned.text_at("code") == "unknown_publisher"
  })
}

test "an imprint or a sale that isn't there gets 404" {
  with_server(() => {
    _ = add_imprint("Wren", add_publisher("Alder"))
    expect admin().get("/imprints/9").status() == 404
    expect admin().put("/imprints/9", `{"name":"Lark","first_owner_id":1}`).status() == 404
    expect admin().delete("/imprints/1/sales/2020-01-01").status() == 404
  })
}
