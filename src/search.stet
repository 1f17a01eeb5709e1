// Runs a whole search, from the corrected measurements to what the report shows.
import ./aliases
import ./candidates
import ./command_line { Search }
import ./correction { Corrected }
import ./doubling
import ./grid
import ./periodogram { Series }
import ./report { Report }
import ./warnings

pub fn find_periods(corrected: Corrected, search: Search) -> Report {
  // All of the best five are compared, and all that are listed, at the user's own threshold.
  claim before candidates.find(_, _, count) { count >= 5 and count >= search.top }
  claim before aliases.find(_, compared, threshold) {
    last candidates.find(_, _, _) returned best
      and identical(compared, best)
      and identical(threshold, search.min_rhythm)
  }

  // The report gets every pair that was found.
  claim if succeeds {
    last aliases.find(_, _, _) returned linked and identical(result.aliases, linked)
  }

  // Whatever twice their periods give, the candidates are listed as they were ranked.
  claim if succeeds {
    last candidates.find(_, _, _) returned ranked
      and identical(result.candidates[..], ranked.first_items(search.top))
  }

  // The warning of a slow star comes at most once, and never with --max-period.
  claim warnings.slow_star.calls.size <= (if search.max_period is none { 1 } else { 0 })

  series = Series.new(corrected)
  (shortest, longest) = (search.min_period, search.max_period else series.span)
  trials = grid.for_periods(shortest, longest, series.span)
  if longest > grid.longest_period(series.span) { warnings.range_cut_short() }

  found = candidates.find(series, trials, max(search.top, aliases.min_compared))
  pairs = aliases.find(series, found, search.min_rhythm)
  listed = copy found.first_items(search.top)
  doublings = doubling.try_each(corrected, listed.map(each => 1.0 / each.frequency))
  if search.max_period is none
      and found.first() is some(best)
      and candidates.may_be_slower(series, best) {
    warnings.slow_star()
  }

  Report { series, trials, candidates: listed, aliases: pairs, doublings }
}
