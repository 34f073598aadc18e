// SPEC.md allows a few hundred bytes of state, and README.md gives this figure.
import bytes
import satmodem { Session }

// A Plain value owns no heap and borrows nothing, so this only compiles for one that can't grow.
fn fixed_size<T: Plain>(value: T) -> Int {
  bytes.memory_size(value) else panic("a plain value can be measured")
}

test "a session takes 160 bytes at most, whatever arrives" {
  expect fixed_size(Session(first_probe: 0)) <= 160
}
