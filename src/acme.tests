// The exchange and the firm that the stories of lists and terms begin with.
import server/scenarios
import ./clients { new_firm, staff, staff_settings, TestFirm }
import ./main

pub fn with_acme(scene: fn(TestFirm)) {
  scenarios.run(main.main, settings: staff_settings, () => {
    exchange = staff()
    for path in ["/feeds/top", "/feeds/depth", "/feeds/bonds", "/vendors/wire", "/vendors/tape"] {
      expect exchange.put(path, `{"name":"A name"}`).status() == 200
    }

    expect exchange.put("/rules/2026-06", `{"contains":{"depth":["top"]}}`).status() == 200
    scene(new_firm("acme", "2026-09"))
  })
}
