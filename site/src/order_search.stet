// Which orders a search of the contractor's list finds.
import ../../share/names
import ../../src/houses { House }
import ../../src/orders { Order }

pub fn find(accepted: [Order], all_houses: [House], search: Str) -> List<Order> {
  // The harm: a house that's billed for another's order.
  claim every house in all_houses {
    if is_only_house_named(house, all_houses, search) {
      result == accepted.filter(order => order.id.house_id == house.id)
    }
  }

  phrase = names.key_of(search)
  if phrase.is_empty() { return accepted }

  // An early release let two houses have names that differ only in spacing. The one
  // that's spelled as it was typed comes first.
  named = all_houses.filter(house => names.key_of(house.name) == phrase)
  if named.min_by(house => house.name != search) is some(house) {
    return accepted.filter(order => order.id.house_id == house.id)
  }

  accepted.filter(order => {
    [order.name, order.house_name, order.room_name].any(name => names.key_of(name).contains(phrase))
  })
}

spec fn is_only_house_named(house: House, all_houses: [House], search: Str) -> Bool {
  names.key_of(search) != "" and every other in all_houses {
    (names.key_of(other.name) == names.key_of(search)) == (other.id == house.id)
  }
}
