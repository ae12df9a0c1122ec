// How the tests that call the server begin. Its network, disk and clock are simulated, and the
// clock starts on 2027-03-01.
import server/scenarios
import ./clients { new_firm, staff, TestFirm }
import ./main
import ./names { Code }
import ./samples { sample_rules }

// What the exchange has published. Any `rules` are JSON, and apply from 2026-06.
pub data Catalog { feeds: List<Code>, vendors: List<Code>, rules: Text? = none }

const sample_catalog = Catalog {
  feeds: ["top", "depth", "bonds", "swaps"],
  vendors: ["wire", "tape", "beam"],
  rules: sample_rules,
}

// Runs the server with the staff account "exchange", and no firms.
pub fn with_exchange(catalog: Catalog = sample_catalog, scene: fn()) {
  settings: List<Text> = ["STAFF_NAME=exchange", "STAFF_PASSWORD=exchange password"]
  scenarios.run(main.main, settings: settings, () => {
    exchange = staff()
    naming = `{"name":"a"}`
    for feed in catalog.feeds { expect exchange.put("/feeds/{feed}", naming).status() == 200 }
    for vendor in catalog.vendors {
      expect exchange.put("/vendors/{vendor}", naming).status() == 200
    }

    if catalog.rules is some(rules) { expect exchange.put("/rules/2026-06", rules).body == rules }
    scene()
  })
}

// The same with one firm, which has no records yet.
pub fn with_acme(
  catalog: Catalog = sample_catalog,
  first_month: Str = "2026-09",
  scene: fn(TestFirm),
) {
  with_exchange(catalog, () => scene(new_firm("acme", first_month)))
}
