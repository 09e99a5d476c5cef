import big { Integer }
import magnitude { Magnitude, SplitOutcome, one, zero }
import random { Rng }
import ./exact { binomial, integer, is_count }
import ./samples {
  amounts, any_amount, any_int, any_positive, is_about, largest, rounds, ten_to, whole,
}

fn split(sizes: [Int]) -> Magnitude { Magnitude.split(sizes.map(size => whole(size))).value }

fn split_parsed(sizes: [Str]) -> SplitOutcome {
  Magnitude.split(sizes.map(size => Magnitude.parse(size)))
}

// Draws a few groups, which are often empty, equal or of a like size.
fn any_groups(edit rng: Rng) -> List<Magnitude> {
  var groups = List<Magnitude>()
  most = any_amount(edit rng, 1e40).to_float() else panic("it's a float")
  for _ in 0..rng.between(2, 6) {
    size = match rng.below(8) {
      0 => groups.last() else zero
      1 => any_positive(edit rng)
      2 => whole(rng.below(3))
      else => any_amount(edit rng, most)
    }

    groups.push(if size.is_whole() { size } else { zero })
  }

  groups
}

test "splits count as the ticket has them" {
  expect split_parsed(["1", "4", "4", "2"]) == SplitOutcome { value: whole(34650) }
  expect split_parsed(["4", "0", "2", "1", "4"]) == SplitOutcome { value: whole(34650) }
  expect "{split([13, 13, 13, 13])}" == "5.36447e28"
  expect "{split_parsed(["1e30", "2"]).value}" == "5e59"
}

test "fewer than two groups that aren't empty give 1" {
  expect split([]) == one and split([0, 0]) == one
  expect split_parsed(["1e400"]) == SplitOutcome { value: one }
  for size in amounts() {
    expect Magnitude.split([zero, size, zero]) == SplitOutcome { value: one }
  }
}

// The first group can be so large that the total would be rounded.
test "splits agree with big integers" (seed: Int) {
  var rng = random.new(seed)
  (first, most) = each((10.0, 4.0), (40.0, 40.0), (400.0, 200.0), (1e18, 6.0), (1e60, 3.0))
  var groups: List<Magnitude> = [any_amount(edit rng, first)]
  var total = integer(groups[0]), exact = Integer.from_int(1)
  for _ in 0..15 {
    size = any_amount(edit rng, most)
    groups.push(size)
    total = total.add(integer(size))
    exact = exact.mul(binomial(total, size.to_int() else panic("it's small")))
    expect is_count(Magnitude.split(groups).value, exact)
    if exact.magnitude.bit_length() > 1500 { break }
  }
}

test "the count is exact up to 2^53, and not under it after that" {
  limit = 1 << 53
  expect split([1, limit - 2]).to_int() == limit - 1
  expect split([1, limit - 1]) == whole(limit) and split([1, limit]) >= whole(limit)
}

test "groups whose total overflows a float keep the top's digits" {
  most = Magnitude(F64.max_value())
  expect is_about(Magnitude.split([most, most]).value, 1, 1.08231911318554332e308)
  expect is_about(Magnitude.split([most, most, Magnitude(1e300)]).value, 1, 1.08231920308594370e308)
}

test "the order of the groups doesn't matter, and nor do empty ones" (seed: Int) {
  var rng = random.new(seed)
  for _ in 0..rounds {
    var groups = any_groups(edit rng)
    count = Magnitude.split(groups).value
    groups.push(zero)
    rng.shuffle(edit groups)
    expect Magnitude.split(groups).value == count
  }
}

test "under 2^53, two groups are the same as choosing either" (seed: Int) {
  var rng = random.new(seed)
  for _ in 0..rounds {
    (a, b) = (any_int(edit rng), any_int(edit rng))
    for k in [a, b] { expect split([a, b]) == whole(a + b).choose(whole(k)).value }
  }
}

test "under 2^53, groups of 1 are the same as arranging" (seed: Int) {
  var rng = random.new(seed)
  for k in 0..=200 {
    left_out = if k % 4 == 0 { rng.below(3) } else { any_int(edit rng) }
    expect split(List.filled(k, 1) + [left_out]) == whole(left_out + k).arrange(whole(k)).value
  }
}

test "a group of 1 and one other give their total" {
  for size in amounts() {
    expect Magnitude.split([one, size]).value == size.add(one).value
  }
}

test "a negative or a fraction is refused, whatever the other groups are" {
  bad = each(whole(-2), Magnitude(2.5), ten_to(-400.0), ten_to(400.0).negated())
  expect Magnitude.split([bad]) fails :invalid_amount
  for other in amounts() {
    expect Magnitude.split([other, bad, other]) fails :invalid_amount
  }
}

test "a count with too many layers fails" {
  expect Magnitude.split([largest(), one, largest()]) fails :too_many_layers
}

const x = "10^10^1e400"

test "the smallest group is named if the count is the same without it" {
  outcome = split_parsed(["1e30", "1", "1e30"])
  expect "{outcome.value}" == "10^6.0206e29" and outcome.negligible == 1
}

test "it's named too if the count is the same with just 1 in it, unless that's what it holds" {
  expect split_parsed(["2", x]) == SplitOutcome { value: Magnitude.parse(x), negligible: 0 }
  expect split_parsed(["1", x]) == SplitOutcome { value: Magnitude.parse(x) }
}

test "the last of equal groups is named, by a position that counts the empty ones" {
  expect split_parsed(["0", "3", "1e30", "0", "3", "1e30", "0"]).negligible == 4
  expect split_parsed(["1", x, "1"]).negligible == 2
}

test "the largest group is named if the count is ten to the sum of the rest" {
  count = Magnitude.parse("10^10^1e500")
  expect split_parsed(["10^1e500", x]) == SplitOutcome { value: count, negligible: 1 }
  expect split_parsed([x, "0", "10^1e500"]) == SplitOutcome { value: count, negligible: 0 }
}

test "the smallest group comes before the largest" {
  expect split_parsed([x, "10^1e500", "7"]).negligible == 2
  expect split_parsed(["10^1e500", "10^1e500", x]).negligible == 1
}

test "the largest group isn't named unless it's over ten times the rest" {
  // Here neighboring values differ tenfold, so k times a small factor is still k.
  k = ten_to(8e15)
  count = k.exp10().value
  expect Magnitude.split([k, ten_to(8e15 + each(0.0, 1.0))]) == SplitOutcome { value: count }
  expect Magnitude.split([k, ten_to(8e15 + 2.0)]) == SplitOutcome { value: count, negligible: 1 }
}

test "groups that all count aren't named" {
  expect split_parsed(["1e30", "2"]).negligible is none
  expect split_parsed(["1000", "1", "1000"]).negligible is none
  expect split_parsed(["1e400", "1e400", "1e399"]).negligible is none
}

// The ticket's rule, by the calls that a user has.
fn group_to_name(groups: [Magnitude]) -> Int? {
  count = Magnitude.split(groups).value
  if count.to_float() is not none { return none }

  var smallest = groups.find_where(size => size != zero) else panic("two groups aren't empty")
  for at, size in groups {
    if size != zero and size <= groups[smallest] { smallest = at }
  }

  for fewer in [zero, one] {
    changed = List.filled_by(groups.size, at => if at == smallest { fewer } else { groups[at] })
    if fewer < groups[smallest] and Magnitude.split(changed).value == count { return smallest }
  }

  var rest = groups.sorted(), k = zero
  n = rest.pop() else panic("there are groups")
  for size in rest { k = k.add(size).value }
  names_n = not (count == n and k > one) and count == k.exp10().value and n > k.mul(whole(10)).value
  if names_n { groups.find(n) } else { none }
}

test "any groups are named by the rule" (seed: Int) {
  var rng = random.new(seed)
  for _ in 0..rounds {
    groups = any_groups(edit rng)
    expect Magnitude.split(groups).negligible == group_to_name(groups)
  }
}
