import ./marsh { Site }
import ./tadpole { hatchling }

type Weight = Int where 15 <= it <= 600

fn of_weight(weight_mg: Size) -> Tadpole { Tadpole { weight_mg, vigor: 100 } }

fn fates_with(tadpoles: [Tadpole], algae_mg: Size) -> List<Fate> {
  var luck = random.new(1)
  graze(tadpoles, algae_mg, 100, edit luck).fates
}

test "a tadpole grows by what it eats beyond its upkeep, and less in a crowd" {
  tadpole = of_weight(120)  // Its appetite is 120 mg, and its upkeep is 23.
  expect fates_with([tadpole], 120) == [:lives(of_weight(217))]
  expect fates_with([tadpole], 9000) == [:lives(of_weight(217))]
  expect fates_with([tadpole; 3], 120) == List.filled(3, Fate.lives(of_weight(137)))
}

test "without algae all starve, and on half their upkeep about half do" {
  crowd = List.filled(400, of_weight(96))  // Each has an upkeep of 20 mg.
  expect fates_with(crowd, 0).all(fate => fate == :dies(:starved))
  expect 160 < fates_with(crowd, 4000).count(fate => fate == :dies(:starved)) < 240
  expect fates_with(crowd, 8000).all(fate => fate == :lives(of_weight(96)))
}

test "tadpoles never eat more than there is, or gain more than they eat" (
  weights: List<Weight>,
  algae_mg: u16,
  seed: Int,
) {
  var luck = random.new(seed), gained_mg = 0
  grazing = graze(weights.map(weight => of_weight(weight)), algae_mg, 100, edit luck)
  expect grazing.fates.size == weights.size
  for at, fate in grazing.fates {
    if fate is :lives(tadpole) { gained_mg += tadpole.weight_mg - weights[at] }
  }

  expect 0 <= gained_mg <= grazing.eaten_mg <= algae_mg
}

test "no tadpole starves in a pool that has algae enough" (weight_mg: Weight, seed: Int) {
  var luck = random.new(seed)
  crowd = List.filled_by(40, _ => Tadpole { ..hatchling(edit luck), weight_mg })
  grazing = graze(crowd, 40 * 1000, each(Site.all).warmth, edit luck)
  expect not grazing.is_short and grazing.fates.all(fate => fate is :lives(_))
}

test "warm water makes a tadpole grow faster" {
  var luck = random.new(1)
  expect graze([of_weight(120)], 9000, 140, edit luck).fates == [:lives(of_weight(265))]
}
