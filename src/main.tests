// These tests run the real server on a simulated network, disk and clock. It starts on 2027-03-01.
import server/scenarios { anonymous }
import ./clients { sign_up, staff, staff_settings }

with scenarios

fn with_server(scene: fn()) { scenarios.run(main, settings: staff_settings, scene) }

test "only staff list a feed" {
  with_server(() => {
    naming = `{"name":"Best prices"}`
    expect anonymous().put("/feeds/top", naming).status() == 401
    expect sign_up("ann").put("/feeds/top", naming).status() == 403
    expect staff().put("/feeds/top", naming).body == `{"code":"top","name":"Best prices"}`
    expect staff().put("/feeds/TOP", naming).status() == 404
  })
}
