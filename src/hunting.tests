type Weight = Int where 15 <= it <= 600
type Few = Int where 0 <= it <= 3

fn alive(weight_mg: Size) -> Fate { :lives(Tadpole { weight_mg, vigor: 100 }) }

fn hunted(weights: [Size], pool: Pool, is_algae_short: Bool = false, seed: Int = 1) -> List<Fate> {
  var fates = weights.map(weight => alive(weight)), luck = random.new(seed)
  hunt(edit fates, pool, is_algae_short, edit luck)
  fates
}

fn dead(fates: [Fate], cause: Cause) -> Int { fates.count(fate => fate == :dies(cause)) }

test "a tadpole swallows one a third of its weight, and gains half of it" {
  var fates: List<Fate> = [alive(120), alive(41), alive(40)]
  try_to_swallow(edit fates, 0, 1)
  try_to_swallow(edit fates, 2, 0)
  expect fates == [alive(120), alive(41), alive(40)]
  try_to_swallow(edit fates, 0, 2)
  expect fates == [alive(140), alive(41), :dies(:cannibals)]
}

test "hungry tadpoles eat more of the small ones than fed ones do" {
  weights = List.filled(50, Size(200)) + List.filled(100, Size(20))
  fed = dead(hunted(weights, Pool {}), :cannibals)
  expect 0 < fed < dead(hunted(weights, Pool {}, is_algae_short: true), :cannibals)
}

test "a tadpole can outgrow dragonfly larvae, but not fish" {
  expect dead(hunted(List.filled(100, 299), Pool { larvae: 10 }), :larvae) > 0
  expect dead(hunted(List.filled(100, 300), Pool { larvae: 10 }), :larvae) == 0
  expect dead(hunted(List.filled(100, 600), Pool { fish: 1 }), :fish) > 0
}

test "predators take a smaller share of a crowd" {
  few = dead(hunted(List.filled(40, 50), Pool { fish: 6 }), :fish)
  many = dead(hunted(List.filled(400, 50), Pool { fish: 6 }), :fish)
  expect few < many < few * 10
}

test "a tadpole is eaten only by something that's in its pool" (
  weights: List<Weight>,
  larvae: Few,
  fish: Few,
  is_algae_short: Bool,
  seed: Int,
) {
  fates = hunted(weights.map(weight => Size(weight)), Pool { larvae, fish }, is_algae_short, seed)
  expect fates.size == weights.size
  expect dead(fates, :larvae) <= 2 * larvae and dead(fates, :fish) <= 10 * fish
  if weights.all(big => weights.all(small => big < 3 * small)) {
    expect dead(fates, :cannibals) == 0
  }
}

test "an eater that has fattened can swallow one that it couldn't have at first" {
  var fates: List<Fate> = [alive(120), alive(40), alive(46)]
  try_to_swallow(edit fates, 0, 1)
  try_to_swallow(edit fates, 0, 2)
  expect fates == [alive(163), :dies(:cannibals), :dies(:cannibals)]
}
