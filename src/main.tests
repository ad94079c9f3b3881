// These tests run the real server on a simulated network, disk and clock, which starts on
// 2027-03-01.
import json
import server/scenarios { Reply, TestClient, anonymous, as_user }

fn with_server(scene: fn()) {
  scenarios.run(main, settings: ["MANAGER_NAME=meg", "MANAGER_PASSWORD=meg password"], scene)
}

fn log_in(name: Str) -> TestClient {
  as_user(name)
    .with_login(anonymous().post("/login", "name={name}&password={name}+password", :form))
}

// Returns the code with which they join.
fn invite(manager: TestClient, name: Str) -> Text {
  manager.post("/people", json.object().put("name", name).finish()).text_at("code")
}

fn join(code: Str, password: Str) -> Reply {
  anonymous().post("/join", json.object().put("code", code).put("password", password).finish())
}

fn hire(manager: TestClient, name: Str) -> TestClient {
  expect join(invite(manager, name), "{name} password").status() == 204
  log_in(name)
}

test "an invitation works once, and only a manager makes one" with scenarios {
  with_server(() => {
    meg = log_in("meg")
    code = invite(meg, "ann")
    expect join(code, "ann password").status() == 204
    expect join(code, "a thief's password").status() == 403
    expect log_in("ann").post("/people", `{"name":"bo"}`).status() == 403
    expect meg.post("/people", `{"name":"meg"}`).status() == 409
  })
}

test "a leaver is locked out until they're invited again" with scenarios {
  with_server(() => {
    meg = log_in("meg")
    ann = hire(meg, "ann")
    expect meg.delete("/people/ann").status() == 204
    expect ann.post("/logout", "").status() == 401
    expect anonymous().post("/login", "name=ann&password=ann+password", :form).status() == 403
    expect hire(meg, "ann").post("/logout", "").status() == 204
    expect meg.delete("/people/meg").status() == 404
  })
}

const april = "/months/2027-04"
const plan = `{"products":{"soap":{"over":0.50,"target":1.00,"short":1.50}}}`

test "a manager publishes rates, but only ones that reward honesty" with scenarios {
  with_server(() => {
    meg = log_in("meg")
    expect anonymous().put(april, plan).status() == 401
    expect meg.put(april, plan).json_at("products.soap.target") == "1.00"
    for rate in ["0.50", "0.20", "1.50", "2", "1.005"] {
      expect meg.put(april, plan.replace("1.00", rate)).status() == 400
    }

    expect meg.put(april, plan.replace("soap", "a/b")).status() == 400
    expect meg.put("/months/2027-13", plan).status() == 404
  })
}
