// Learns a group's average, and how much its items really differ, from its own votes alone.

import ./cohorts { Cohort, is_unanimous }
import ./deviation { seen_in_group }
import ./group_votes { real_votes }
import ./prior { Prior }
import ./scale { Scale }
import ./score { is_on_scale, mean, score_at, step, weight_of }
import ./search { default_weight, surprise }
import ./tempering { temper }

pub fn learn(cohorts: [Cohort], scale: Scale) -> Prior {
  require not cohorts.is_empty()

  spec above_worst = result.average.units - scale.worst * step

  claim is_on_scale(result.average, scale)
  claim any cohort in cohorts { cohort.is_below(above_worst + 1) }
  claim any cohort in cohorts { cohort.reaches(above_worst) }

  real = real_votes(cohorts)
  tempered = temper(real, scale)
  weight = if is_unanimous(cohorts) { default_weight } else { tempered.likeliest_weight(surprise) }
  fit = real.fit(weight)

  // Both are in range already, but for the rounding of floats. That could otherwise put the average
  // of a group whose items all agree beyond every one of them.
  means = cohorts.map(cohort => mean(cohort.points, cohort.votes(), scale))
  lowest = means.min() else panic("there's a cohort")
  highest = means.max() else panic("there's a cohort")
  Prior {
    average: score_at(fit.average, scale).clamp(lowest, highest),
    weight: weight_of(weight),
    vote_deviation: fit.variance.sqrt(),
    evidence: fit.evidence,
    seen_deviation: seen_in_group(tempered, weight),
  }
}
