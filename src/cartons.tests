import test_tabs { css, wait }
import server/scenarios { anonymous }
import ../share/measures { Measurements }
import ./account { joined }
import ./main { play }

pub fn tomatoes() -> CartonDetails {
  measurements = Measurements { length: 400, width: 300, height: 250, weight: 12.5 }
  CartonDetails { code: "TOM-12", name: "Tomatoes", measurements }
}

test "a carton that one packer records is listed for another" with scenarios, test_tabs {
  play(() => {
    tab = joined("bo").open_tab("/")
    expect tab.is_visible("No cartons have been recorded yet.")
    _ = joined("ann").send(Server.cartons.add(tomatoes()))
    wait(5s)
    expect tab.texts(css("tbody tr")) == ["TOM-12 Tomatoes 400 × 300 × 250 mm 12.5 kg"]
    expect anonymous().send(Server.cartons.list()) fails e and e.kind is :signed_out
  })
}

test "no two cartons have the same code, however it's typed" with scenarios {
  play(() => {
    ann = joined("ann")
    _ = ann.send(Server.cartons.add(tomatoes()))
    twin = CartonDetails { ..tomatoes(), code: " tom-12", name: "Beans" }
    expect ann.send(Server.cartons.add(twin)) fails e
      and e.message == "“Tomatoes” already has that code."
  })
}
