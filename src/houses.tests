import server/scenarios { anonymous }
import ./account { joined, signed_in }
import ./main { play }
import ./people { invited }
import ./setup { new_house }

with scenarios

test "the crew sees every house, and a stranger sees none" {
  play(() => {
    contractor = signed_in("admin")
    (house, _) = (new_house(contractor, "Lot 4"), new_house(contractor, "Lot 5"))
    (worker, _) = invited("fay", each(:electrician, :foreman))
    expect worker.send(Server.houses.list()).map(it => it.name) == ["Lot 4", "Lot 5"]

    stranger = joined("mal")
    expect stranger.send(Server.houses.list()).is_empty()
    expect stranger.send(Server.houses.one(house.id)) fails e and e.kind is :not_found
    expect anonymous().send(Server.houses.one(house.id)) fails e and e.kind is :signed_out
  })
}
