import server/scenarios { anonymous }
import server/two_worlds
import ./bank { check_in, confirm, enroll, entry, hire, open_bank }
import ./main { with_service }

test "an administrator can't tell that another has a server" with scenarios {
  set_time_limit(2m)
  two_worlds.run(with_service, worlds => {
    (bank, bo) = (open_bank(), hire("bo", "administrator"))
    _ = enroll(bank.olga, "mail", bank.ann)
    _ = check_in(bank.db, [entry(1, 5, "open", [])])
    expect bank.retire().status() == 202

    // Its name is between Ann's two, and starts with one of them.
    _ = worlds.secretly(
      owner: bo.client,
      outsiders: [bank.ann.client, bank.db, anonymous()],
      () => {
        _ = check_in(enroll(bank.olga, "db2", bo), [
          entry(1, 9, "final", []),
          entry(3, 2, "open", []),
        ])
        _ = confirm(bank.basel, 1, [(1, 3)], "db2")
        _ = bo.client.post("/servers/db2/write-off", "")
        expect bo.report_incident("db2").status() == 201
        expect bank.urs.approve_incident(1, "db2").status() == 200
        _ = bo.client.post("/servers/db2/retirement", "")
        _ = bo.explain("db2")
        approval = bank.urs.approve(1, "db2")
        expect approval.status() == 200
        approval
      },
    )

    expect bank.ann.client.delete("/servers/db2/retirement").status() == 404
    expect bank.ann.client.delete("/servers/db/retirement").status() == 204
    worlds.also_get(["/servers?limit=1", "/servers?stage=retired", "/attention?limit=1"])
  })
}
