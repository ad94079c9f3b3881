// These tests run the real server on a simulated network, disk and clock, which starts on
// 2027-03-01.
import server/scenarios { TestClient, anonymous, as_user }

fn with_server(scene: fn()) {
  scenarios.run(main, settings: ["MANAGER_NAME=meg", "MANAGER_PASSWORD=meg password"], scene)
}

fn log_in(name: Str) -> TestClient {
  as_user(name)
    .with_login(anonymous().post("/login", "name={name}&password={name}+password", :form))
}

const april = "/months/2027-04"
const plan = `{"products":{"soap":{"over":0.50,"target":1.00,"short":1.50}}}`

test "a manager publishes rates, but only ones that reward honesty" with scenarios {
  with_server(() => {
    meg = log_in("meg")
    expect anonymous().put(april, plan).status() == 401
    expect meg.put(april, plan).json_at("products.soap.target") == "1.00"
    for rate in ["0.50", "0.20", "1.50", "2", "1.005"] {
      expect meg.put(april, plan.replace("1.00", rate)).status() == 400
    }

    expect meg.put(april, plan.replace("soap", "a/b")).status() == 400
    expect meg.put("/months/2027-13", plan).status() == 404
  })
}
