import ./generators { FineStreet }

fn restored(street: Street) -> Street {
  found = json.decode<Casebook>(json.encode(Casebook { streets: [street] }))
  var casebook = Casebook { streets: [Street { name: "Mill Lane", length: 100 }] }
  casebook.adopt(found.streets[0], 7)
  casebook.streets[1]
}

test "a street comes back from a backup as it was, under a new id" (fine: FineStreet) {
  expect restored(fine.decided()) == Street { ..fine.decided(), id: 7 }
}

test "a backup's decisions about differences that aren't there are dropped" (fine: FineStreet) {
  expect restored(Street { ..fine.decided(), signs: [] }).decisions.is_empty()
}
