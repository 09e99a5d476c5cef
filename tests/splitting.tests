import big { Integer }
import magnitude { Magnitude, SplitOutcome, one, zero }
import random { Rng }
import ./exact { binomial, integer, is_count }
import ./samples {
  amounts, any_amount, any_int, any_positive, is_about, largest, rounds, ten_to, whole,
}

fn split(sizes: [Int]) -> Magnitude { Magnitude.split(sizes.map(size => whole(size))).value }

fn split_parsed(sizes: [Str]) -> SplitOutcome {
  Magnitude.split(sizes.map(size => Magnitude.parse(size)))
}

// Draws a few groups, which are often empty, equal or of a like size.
fn any_groups(edit rng: Rng) -> List<Magnitude> {
  var groups = List<Magnitude>()
  most = any_amount(edit rng, 1e40).to_float() else panic("it's a float")
  for _ in 0..rng.between(2, 6) {
    size = match rng.below(8) {
      0 => groups.last() else zero
      1 => any_positive(edit rng)
      2 => whole(rng.below(3))
      else => any_amount(edit rng, most)
    }

    groups.push(if size.is_whole() { size } else { zero })
  }

  groups
}

test "anagrams, deals and a pair from 1e30 have their known counts of splits" {
  expect split_parsed(["1", "4", "4", "2"]) == SplitOutcome { value: whole(34650) }
  expect split_parsed(["4", "0", "2", "1", "4"]) == SplitOutcome { value: whole(34650) }
  expect "{split([13, 13, 13, 13])}" == "5.36447e28"
  expect "{split_parsed(["1e30", "2"]).value}" == "5e59"
}

test "there's one split into fewer than two groups that aren't empty" {
  expect split([]) == one and split([0, 0]) == one
  expect split_parsed(["1e400"]) == SplitOutcome { value: one }
  for size in amounts() {
    expect Magnitude.split([zero, size, zero]) == SplitOutcome { value: one }
  }
}

// The first group can be so large that the total would be rounded.
test "splits agree with big integers" (seed: Int) {
  var rng = random.new(seed)
  (first, most) = each((10.0, 4.0), (40.0, 40.0), (400.0, 200.0), (1e18, 6.0), (1e60, 3.0))
  var groups: List<Magnitude> = [any_amount(edit rng, first)]
  var total = integer(groups[0]), exact = Integer.from_int(1)
  for _ in 0..15 {
    size = any_amount(edit rng, most)
    groups.push(size)
    total = total.add(integer(size))
    exact = exact.mul(binomial(total, size.to_int() else panic("it's small")))
    expect is_count(Magnitude.split(groups).value, exact)
    if exact.magnitude.bit_length() > 1500 { break }
  }
}

test "a count of splits is exact up to 2^53, and not under it after that" {
  limit = 1 << 53
  expect split([1, limit - 2]).to_int() == limit - 1
  expect split([1, limit - 1]) == whole(limit) and split([1, limit]) >= whole(limit)
}

test "a split keeps the top's digits where its groups' total overflows a float" {
  most = Magnitude(F64.max_value())
  expect is_about(Magnitude.split([most, most]).value, 1, 1.08231911318554332e308)
  expect is_about(Magnitude.split([most, most, Magnitude(1e300)]).value, 1, 1.08231920308594370e308)
}

test "the order of a split's groups doesn't matter, and nor do empty ones" (seed: Int) {
  var rng = random.new(seed)
  for _ in 0..rounds {
    var groups = any_groups(edit rng)
    count = Magnitude.split(groups).value
    groups.push(zero)
    rng.shuffle(edit groups)
    expect Magnitude.split(groups).value == count
  }
}

test "under 2^53, splitting into two groups is the same as choosing either" (seed: Int) {
  var rng = random.new(seed)
  for _ in 0..rounds {
    (a, b) = (any_int(edit rng), any_int(edit rng))
    for k in [a, b] { expect split([a, b]) == whole(a + b).choose(whole(k)).value }
  }
}

test "under 2^53, splitting off groups of 1 is the same as arranging" (seed: Int) {
  var rng = random.new(seed)
  for k in 0..=200 {
    left_out = if k % 4 == 0 { rng.below(3) } else { any_int(edit rng) }
    expect split(List.filled(k, 1) + [left_out]) == whole(left_out + k).arrange(whole(k)).value
  }
}

test "splitting into a group of 1 and one other gives their total" {
  for size in amounts() {
    expect Magnitude.split([one, size]).value == size.add(one).value
  }
}

test "split refuses a negative or a fraction, whatever the other groups are" {
  bad = each(whole(-2), Magnitude(2.5), ten_to(-400.0), ten_to(400.0).negated())
  expect Magnitude.split([bad]) fails :invalid_amount
  for other in amounts() {
    expect Magnitude.split([other, bad, other]) fails :invalid_amount
  }
}

test "split fails if the count has too many layers" {
  expect Magnitude.split([largest(), one, largest()]) fails :too_many_layers
}

const x = "10^10^1e400"

test "split names the smallest group if the count is the same without it" {
  outcome = split_parsed(["1e30", "1", "1e30"])
  expect "{outcome.value}" == "10^6.0206e29" and outcome.negligible == 1
}

test "split names the smallest group if it holds more than 1, and 1 would give the same count" {
  expect split_parsed(["2", x]) == SplitOutcome { value: Magnitude.parse(x), negligible: 0 }
  expect split_parsed(["1", x]) == SplitOutcome { value: Magnitude.parse(x) }
}

test "split names the last of equal groups, by a position that counts the empty ones" {
  expect split_parsed(["0", "3", "1e30", "0", "3", "1e30", "0"]).negligible == 4
  expect split_parsed(["1", x, "1"]).negligible == 2
}

test "split names the largest group if the count is ten to the sum of the rest" {
  count = Magnitude.parse("10^10^1e500")
  expect split_parsed(["10^1e500", x]) == SplitOutcome { value: count, negligible: 1 }
  expect split_parsed([x, "0", "10^1e500"]) == SplitOutcome { value: count, negligible: 0 }
}

test "split names the smallest group if both it and the largest are lost" {
  expect split_parsed([x, "10^1e500", "7"]).negligible == 2
  expect split_parsed(["10^1e500", "10^1e500", x]).negligible == 1
}

test "split doesn't name the largest group unless it's over ten times the rest" {
  // Here neighboring values differ tenfold, so k times a small factor is still k.
  k = ten_to(8e15)
  count = k.exp10().value
  expect Magnitude.split([k, ten_to(8e15 + each(0.0, 1.0))]) == SplitOutcome { value: count }
  expect Magnitude.split([k, ten_to(8e15 + 2.0)]) == SplitOutcome { value: count, negligible: 1 }
}

test "split names no group if they all affect the count" {
  expect split_parsed(["1e30", "2"]).negligible is none
  expect split_parsed(["1000", "1", "1000"]).negligible is none
  expect split_parsed(["1e400", "1e400", "1e399"]).negligible is none
}

// README.md's rule for a split's negligible group, by the calls that a user has.
fn group_to_name(groups: [Magnitude]) -> Int? {
  count = Magnitude.split(groups).value
  if count.to_float() is not none { return none }

  var smallest = groups.find_where(size => size != zero) else panic("two groups aren't empty")
  for at, size in groups {
    if size != zero and size <= groups[smallest] { smallest = at }
  }

  for fewer in [zero, one] {
    changed = List.filled_by(groups.size, at => if at == smallest { fewer } else { groups[at] })
    if fewer < groups[smallest] and Magnitude.split(changed).value == count { return smallest }
  }

  var rest = groups.sorted(), k = zero
  n = rest.pop() else panic("there are groups")
  for size in rest { k = k.add(size).value }
  names_n = not (count == n and k > one) and count == k.exp10().value and n > k.mul(whole(10)).value
  if names_n { groups.find(n) } else { none }
}

test "a split of random groups names the one that README.md's rule gives" (seed: Int) {
  var rng = random.new(seed)
  for _ in 0..rounds {
    groups = any_groups(edit rng)
    expect Magnitude.split(groups).negligible == group_to_name(groups)
  }
}
