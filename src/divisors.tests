import random

test "it agrees with the library on long numbers that have a long common factor" {
  var rng = random.new(6)
  for _ in 0..3000 {
    common = Nat.from_bytes(rng.bytes(rng.below(30))).add(Nat.from_u64(1))
    first = Nat.from_bytes(rng.bytes(rng.below(80))).mul(common)
    second = Nat.from_bytes(rng.bytes(rng.below(80))).mul(common)
    expect greatest_common(first, second) == first.gcd(second)
  }
}

test "it agrees with the library on any digits" (first: List<u64>, second: List<u64>) {
  (a, b) = (Nat.from_limbs(first), Nat.from_limbs(second))
  expect greatest_common(a, b) == a.gcd(b)
  expect greatest_common(a, a) == a
}

test "neighboring Fibonacci numbers, which take the most steps, have nothing in common" {
  var smaller = Nat.zero(), larger = Nat.from_u64(1)
  for _ in 0..1000 {
    (smaller, larger) = (copy larger, smaller.add(larger))
    expect greatest_common(smaller, larger) == Nat.from_u64(1)
  }
}
