import ./sample_calls { call_of, second }

// The figures in the order of Flow's fields.
fn figures(start: Int, end: Int, waits: [Wait]) -> [Int; 8] {
  flow = Flow.during(Span { start: second(start), end: second(end) }, waits)
  [
    flow.waiting_at_start,
    flow.arrived_new,
    flow.arrived_by_transfer,
    flow.left_answered,
    flow.left_abandoned,
    flow.left_for_callback,
    flow.left_by_transfer,
    flow.waiting_at_end,
  ]
}

test "what happens on a boundary belongs to the later interval" {
  call = call_of([(50, :queued("sales")), (100, :transferred("help")), (250, :answered("ana"))])
  expect figures(0, 50, call.waits) == [0, 0, 0, 0, 0, 0, 0, 0]
  expect figures(50, 100, call.waits) == [0, 1, 0, 0, 0, 0, 0, 1]
  expect figures(100, 200, call.waits) == [1, 0, 1, 0, 0, 0, 1, 1]
  expect figures(200, 300, call.waits) == [1, 0, 0, 1, 0, 0, 0, 0]
}

test "a wait of no length still arrives and leaves" {
  call = call_of([(100, :queued("sales")), (100, :hung_up(true))])
  expect figures(0, 100, call.waits) == [0, 0, 0, 0, 0, 0, 0, 0]
  expect figures(100, 200, call.waits) == [0, 1, 0, 0, 0, 1, 0, 0]
}
