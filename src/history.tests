import server/scenarios
import ./bank { assignment_to, enroll, hire, open_bank }
import ./main { with_service }

test "the history has each step of a server's life, and no others" with scenarios {
  with_service(() => {
    (bank, bo) = (open_bank(), hire("bo", "administrator"))
    earlier = bank.urs.history().size
    _ = enroll(bank.olga, "web", bank.ann)
    for to in [bank.ann, bo] {
      _ = bank.olga.put("/servers/db/administrator", assignment_to(to))
    }

    _ = bo.client.post("/servers/db/write-off", "")
    _ = bo.client.post("/servers/db/retirement", "")
    _ = bo.client.delete("/servers/db/retirement")
    _ = bo.client.post("/servers/db/retirement", "")
    _ = (bo.explain(), bank.urs.reject(1), bo.explain(), bank.urs.approve(2))
    _ = bank.olga.delete("/archives/geneva")

    expect bank.urs.history()[earlier..].map(deed => deed.line()) == [
      "olga enrolled_server web ann",
      "ann issued_server_key web",
      "olga handed_over_server db bo",
      "bo wrote_off_server db",
      "bo requested_retirement db",
      "bo canceled_retirement db",
      "bo requested_retirement db",
      "bo explained_gaps db 1",
      "urs rejected_explanation db 1",
      "bo explained_gaps db 2",
      "urs approved_explanation db 2",
      "urs retired_server db",
      "olga withdrew_archive geneva",
    ]
  })
}
