import ./address { NodeId }

const id = MessageId { sender: NodeId(1), started_at: 0, number: 0 }
const first_try = Label { id, advert_stamp: 10, span: 6 }
const repeat = Label { ..first_try, is_repeat: true }

test "the first copy to arrive is acted on, whichever try it was" {
  var receipts = Receipts.new(0)
  expect receipts.admit(each(first_try, repeat), 20) == :first
  expect receipts.admit(repeat, 22) == :duplicate
}

test "a message is remembered for as long as a copy could come, and no longer" {
  var receipts = Receipts.new(0)
  _ = receipts.admit(first_try, 20)
  for now in 20..26 { receipts.tick(now) }
  expect receipts.admit(repeat, 26) == :duplicate

  receipts.tick(26)
  expect receipts.is_empty()
}

test "a later message, a restarted sender's or another sender's is never taken for this one" {
  other = each(
    MessageId { ..id, number: 1 },
    MessageId { ..id, started_at: 19 },
    MessageId { ..id, sender: NodeId(2) },
  )
  var receipts = Receipts.new(0)
  expect receipts.admit(Label { ..first_try, id: other }, 20) == :first
  expect receipts.admit(repeat, 21) == :first
  expect receipts.admit(Label { ..repeat, id: other }, 22) == :duplicate
}

test "until its sender has heard it again, a restarted node only takes first tries" {
  var receipts = Receipts.new(11)
  expect receipts.admit(repeat, 20) == :unsure and receipts.is_empty()
  expect receipts.admit(first_try, 20) == :first
  expect receipts.admit(repeat, 22) == :unsure
}

test "an advert from the tick of the restart doesn't predate it" {
  var receipts = Receipts.new(10)
  expect receipts.admit(repeat, 20) == :first
}
