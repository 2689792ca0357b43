import ./decisions { after_work }
import ./generators { FineStreet }

test "deciding and doing the work leave a street that a backup can bring back" (fine: FineStreet) {
  street = fine.decided()
  expect flaw_in(street) is none and flaw_in(after_work(street)) is none
}
