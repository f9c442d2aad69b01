// The callers that share a key or the pedal.

// One connection. It stops holding anything when it ends.
pub data Caller { id: Int }

// Every request copies the board, and thousands of callers may hold each note. A Frozen list isn't
// copied with it, and doesn't count toward the memory limit of the connection that asked.
pub type Holders { callers: Frozen<List<Caller>> }
  claim not @callers.is_empty()

pub fn Holders.new(caller: Caller) -> Holders {
  claim every other: Caller { result.has(other) == (other == caller) }

  Holders { callers: Frozen.of([caller]) }
}

pub fn Holders.has(self, caller: Caller) -> Bool { @callers.has(caller) }

pub fn Holders.including(self, caller: Caller) -> Holders {
  claim every other: Caller { result.has(other) == (other == caller or @has(other)) }

  if @has(caller) { self } else { Holders { callers: Frozen.of(@callers.value + [caller]) } }
}

// Returns none if nobody else is left.
pub fn Holders.without(self, caller: Caller) -> Holders? {
  claim every other: Caller {
    (result is some(rest) and rest.has(other)) == (other != caller and @has(other))
  }

  if not @has(caller) { return self }
  rest = @callers.filter(other => other != caller)
  if rest.is_empty() { none } else { Holders { callers: Frozen.of(rest) } }
}

test "a caller is only listed once, however often it presses" {
  ann = Caller { id: 1 }
  expect Holders(ann).including(ann) == Holders(ann)
}
