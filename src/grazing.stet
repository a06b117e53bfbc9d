// How the tadpoles of one pool compete for its algae.
import random
import ./tadpole { Fate, Tadpole }

pub data Grazing { fates: List<Fate>, eaten_mg: Size, is_short: Bool }

// If there isn't enough, each gets the same fraction of its appetite, so the big ones take the
// most.
pub fn graze(tadpoles: [Tadpole], algae_mg: Size, warmth: Size, edit luck: random.Rng) -> Grazing {
  // Each tadpole gets one fate, in order. It starves, or lives and loses no weight.
  claim result.fates.size == tadpoles.size
  claim every at in 0..tadpoles.size {
    result.fates[at] == :dies(:starved)
      or (result.fates[at] is :lives(fed) and fed.weight_mg >= tadpoles[at].weight_mg)
  }

  // They eat no more than there is, and gain no more than they eat.
  claim result.eaten_mg <= algae_mg
  claim living_mg(result.fates) <= tadpoles.sum(tadpole => tadpole.weight_mg) + result.eaten_mg

  wanted_mg = tadpoles.sum(tadpole => tadpole.appetite_mg(warmth))
  is_short = wanted_mg > algae_mg
  var grazing = Grazing { fates: [], eaten_mg: 0, is_short }
  for done, tadpole in tadpoles {
    invariant if is_short {
      grazing.eaten_mg * wanted_mg
        <= tadpoles[..done].sum(each => each.appetite_mg(warmth)) * algae_mg
    } else {
      grazing.eaten_mg == tadpoles[..done].sum(each => each.appetite_mg(warmth))
    }

    invariant living_mg(grazing.fates)
      <= tadpoles[..done].sum(each => each.weight_mg) + grazing.eaten_mg

    appetite_mg = tadpole.appetite_mg(warmth)
    ration_mg = if is_short { appetite_mg * algae_mg / wanted_mg } else { appetite_mg }
    grazing.eaten_mg += ration_mg
    grazing.fates.push(feed(tadpole, ration_mg, edit luck))
  }

  grazing
}

spec fn living_mg(fates: [Fate]) -> Int {
  fates.sum(fate => if fate is :lives(tadpole) { tadpole.weight_mg } else { 0 })
}

// One that gets less than its upkeep doesn't grow, and the less it gets the likelier it is to
// starve.
fn feed(tadpole: Tadpole, ration_mg: Size, edit luck: random.Rng) -> Fate {
  upkeep_mg = tadpole.upkeep_mg()
  if ration_mg >= upkeep_mg {
    return :lives(Tadpole { ..tadpole, weight_mg: tadpole.weight_mg + ration_mg - upkeep_mg })
  }

  if luck.below(upkeep_mg) >= ration_mg { :dies(:starved) } else { :lives(tadpole) }
}
