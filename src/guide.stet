// The pages that explain the game.
import ./game { goal_clutches, mg_per_extra_egg }
import ./hunting { too_big_for_larvae_mg }
import ./marsh { Site, dug_mm, weeks_before_larvae }
import ./prose
import ./season { clutch_size, last_laying_week }
import ./tadpole { full_frog_mg, hurried_frog_mg, min_frog_mg }
import ./weather { season_weeks }

pub fn introduction(seed: Int, years: Int) -> Text {
  """
    BEFORE THE PUDDLES DRY (seed {seed})

    The rains have come, and your frogs are ready to whip up their foam nests.
    Shallow pools are warm and safe, until they dry. Deep ones last, and fill with
    hungry mouths. Bring the frogs up to {goal_clutches} clutches within {years.with_noun("year", "years")}.

    Try "lay sedge 2", then press Enter to let a week pass. See also "map", "rules"
    and "help".
    """
}

pub const help = """
  lay POOL [COUNT]   lay a clutch in a pool, or several ("l s 2" will do)
  dig POOL           use a job to add water to a pool
  dam PLACE PLACE    use a job to close a channel ("dam oxbow creek")
  call POOL          call a pool's tadpoles ashore, if they're big enough
  next [WEEKS]       let a week pass, or several (so does an empty line)
  look               show this week's report again
  ledger             show what has become of this year's eggs
  history            show how each year went
  map                describe the pools, and which floods join them
  rules              explain how the marsh works
  help               show this list
  quit               stop playing
  """

const drawing = """
    Rut ..... Wallow ===== Lily ===== Oxbow ===== the creek (always has fish)
                                        :
    Hoofprint           Claypan ===== Sedge

    ===== joined by any flood    ..... joined only by a high flood
  """

table character(site: Site) -> Str {
  :hoofprint => "Hot, quick to fill and quick to dry. No fish can get here."
  :rut       => "A warm cart track, far from the fish."
  :claypan   => "Wide, warm and green, but the sun drinks it fast."
  :wallow    => "Left by buffalo. It can sit out a short dry spell."
  :sedge     => "Cool and steady. Only a high flood lets Oxbow in."
  :lily      => "Cold and lasting, one small flood away from Oxbow."
  :oxbow     => "Cold, rich and full of mouths, but some dry seasons empty it."
}

pub fn map() -> List<Text> {
  var lines: List<Text> = ["", drawing, "", "Pool       Algae a week"]
  for site in Site.all {
    lines.push(
      "{site.title.pad_end(10)}{prose.grams(site.algae_mg).pad_start(6)}  {character(site)}"
    )
  }

  lines
}

pub fn rules() -> Text {
  """
    Nests      A clutch is {clutch_size} eggs. Lay by week {last_laying_week} of {season_weeks}, or they're lost. A nest
               hatches after a week in water, and its foam can sit out one dry
               week. A flood that joins its pool to another takes half its eggs.
    Algae      A pool's tadpoles share its algae, and the big ones take most. With
               plenty, they reach {min_frog_mg} mg about three weeks after hatching, and
               sooner in warm water. In a crowd they stall, and then starve.
    Water      "Lasts" is how long a pool would take to dry with no rain. Tadpoles
               become frogs at {full_frog_mg} mg, but settle for {hurried_frog_mg} mg with two weeks of
               water left, and for {min_frog_mg} mg with one. The season's end hurries them
               too. Any that are smaller can't leave, and die if the pool dries or
               the season ends.
    Cannibals  A tadpole can swallow one a third of its weight, and tries more
               often when algae is short. Beware of laying among older broods.
    Larvae     Dragonfly larvae gather in a pool after {weeks_before_larvae} wet weeks, and floods
               bring more. They can't catch a tadpole of {too_big_for_larvae_mg} mg.
    Fish       Fish eat tadpoles of any size, and cross one flooded channel a week.
               Drying kills a pool's fish and larvae.
    Next year  A frog of {min_frog_mg} mg is good for one egg, and each {mg_per_extra_egg} mg more adds
               another. Frogs breed only once.
    Jobs       The frogs have two jobs a season. Each dig or dam uses one, at
               once, and takes no time. Unused jobs don't carry over.
    Digging    A dig adds {dug_mm / 10} cm of water to a pool, up to its brim, and never
               raises a flood. A dry pool can be dug, and starts with no algae or
               predators.
    Dams       A dam closes one channel for the next two weeks, or until the
               season ends. No flood joins it, so nothing swims through it and no
               nest loses eggs by it. A pool's other channels flood as usual, and
               its predators stay. The forecast's flood warning ignores dams.
    Calling    A call brings a pool's tadpoles of {min_frog_mg} mg or more ashore at once,
               as frogs of the weight that they have now. Smaller ones stay in the
               water, and eggs in their foam. A call takes no time and uses no
               job, and you can give as many as you like.
    """
}
