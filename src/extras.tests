import test_tabs { css }
import server/scenarios
import ./account { joined, signed_in }
import ./main { play }

pub fn outlet() -> Details {
  prices = Prices { open_walls: 85, closed_walls: 160, painted: 240 }
  Details { name: "Outlet", description: "A standard duplex outlet.", category: :power, prices }
}

test "a buyer reads the price list, but can't add to it" with scenarios, test_tabs {
  play(() => {
    signed_in("admin").send(Server.extras.add(outlet()))
    ann = joined("ann")
    expect ann.open_tab("/prices").texts(css("li")) == ["Outlet: $85"]
    expect ann.send(Server.extras.add(outlet())) fails e
      and e.message == "Only the contractor can change the price list."
  })
}
