// Archives report in their own time, so what a server is taken to have mustn't depend on that.
// Each test compares "db" with a "twin", which checks in after its receipts have come.
import server/scenarios
import ./bank { Bank, Entry, check_in, confirm, enroll, entry, open_bank }
import ./main { with_service }

type Number = Int where 1 <= it <= 4
type Inventory = List<Number>  // The boots that a check-in lists.

data Receipt { is_from_basel: Bool, boot: Number, record: Number }

// Each boot has produced three records, and its server holds the first.
fn entries_for(inventory: Inventory) -> List<Entry> {
  Set.of(inventory)
    .map(boot => entry(boot, 3, if boot % 2 == 0 { "open" } else { "closed" }, [(1, 1)]))
}

fn Receipt.is_past_open_count(self) -> Bool { @boot % 2 == 0 and @record > 3 }

fn Bank.send(self, receipts: [Receipt], server: Str) {
  for receipt in receipts {
    archive = if receipt.is_from_basel { @basel } else { @geneva }
    expect confirm(archive, receipt.boot, [(receipt.record, receipt.record)], server).status()
      == 204
  }
}

fn Bank.custody_of(self, server: Str) -> Text { @urs.client.get("/servers/{server}/custody").body }

test "a receipt for a boot that came before a check-in counts the same, however late it is" (
  inventories: List<Inventory>,
  receipts: List<Receipt>,
) with scenarios {
  set_time_limit(2m)
  with_service(() => {
    bank = open_bank()
    twin = enroll(bank.olga, "twin", bank.ann)
    latest = inventories.flat_map(inventory => inventory).max() else 0
    overdue = receipts.filter(receipt => receipt.boot <= latest)

    // Two check-ins would make a gap of a record past an open boot's count, so only one follows it.
    ahead = overdue.filter(receipt => receipt.is_past_open_count())
    bank.send(overdue.filter(receipt => not receipt.is_past_open_count()), "twin")
    for i, inventory in inventories {
      if i == inventories.size - 1 { bank.send(ahead, "twin") }
      for server in [bank.db, twin] {
        expect check_in(server, entries_for(inventory)).status() == 200
      }
    }

    bank.send(overdue, "db")
    expect bank.custody_of("db") == bank.custody_of("twin")

    // The next boot may have begun since, so none of it is lost.
    lost = bank.urs.client.get("/servers/db/custody").int_at("tally.lost")
    expect confirm(bank.basel, latest + 1, [(9, 9)]).status() == 204
    expect bank.urs.client.get("/servers/db/custody").int_at("tally.lost") == lost
  })
}

test "a server that's written off or retired has nothing, whatever the archives say later" (
  inventory: Inventory,
  receipts: List<Receipt>,
  is_retired: Bool,
) with scenarios {
  set_time_limit(2m)
  with_service(() => {
    bank = open_bank()
    twin = enroll(bank.olga, "twin", bank.ann)
    for server in [bank.db, twin] { _ = check_in(server, entries_for(inventory)) }

    if is_retired {
      // It still holds records when it's retired, but they're archived.
      held = inventory.map(boot => Receipt { is_from_basel: true, boot, record: 1 })
      both = held + held.map(receipt => Receipt { ..receipt, is_from_basel: false })
      for server in ["db", "twin"] { bank.send(both, server) }
      expect bank.retire().status() == 202 and bank.ann.explain().status() == 201
      expect bank.urs.approve(1).status() == 200
      expect bank.statement().json_at("has_changed") == "false"
    } else {
      expect bank.ann.client.post("/servers/db/write-off", "").status() == 204
    }

    for server in ["db", "twin"] { bank.send(receipts, server) }
    expect check_in(twin, []).status() == 200  // It says that it has nothing.
    expect bank.custody_of("db") == bank.custody_of("twin")

    expect bank.olga.delete("/archives/geneva").status() == 204
    expect bank.custody_of("db") == bank.custody_of("twin")
    expect bank.urs.client.get("/servers/db/custody").json_at("outstanding") == "[]"
  })
}
