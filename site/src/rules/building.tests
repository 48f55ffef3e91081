test "an address reads back from its slug" (address: Address) {
  expect parse_address(address.slug()) == address
}

expect parse_address("hotel-12") == Address { building: :hotel, number: 12 }
expect parse_address(each("", "hotel", "hotel-", "hotel-0", "hotel-10000", "igloo-1")) is none

expect Address { number: 7 }.next_door().number == 8
expect Address { number: 9999 }.next_door().number == 1
