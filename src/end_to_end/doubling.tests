// What `find` and `fold` say about twice a period.
import math { tau }
import server/scenarios { CommandResult, run_command }
import ../light_curve { Measurement }
import ../main { with_tool }
import ../samples { binary, model_scatter, random_times, span_of }
import ./helpers { ListSize, Tenths, read_ranking, rows_of, write_star }

// An eclipsing binary with a period of 1.3 days.
const binary_rows = """
  2460000.193,9.955,0.01 2460000.248,9.813,0.01 2460000.524,10.053,0.01 2460000.704,10.217,0.01
  2460001.227,10.283,0.02 2460001.644,9.687,0.01 2460002.424,10.007,0.01 2460002.505,10.228,0.01
  2460002.545,10.314,0.01 2460002.631,10.342,0.02 2460002.803,9.922,0.01 2460003.05,9.852,0.02
  2460003.328,10.166,0.02 2460003.361,10.098,0.01 2460003.637,9.775,0.02 2460004.156,9.767,0.02
  2460004.715,9.953,0.01 2460005.984,10.055,0.02 2460006.092,9.765,0.01 2460006.297,9.927,0.01
  2460007.14,10.229,0.01 2460008.002,9.939,0.02 2460008.436,10.218,0.02 2460008.735,9.725,0.01
  2460011.199,9.989,0.02 2460011.364,9.691,0.02 2460011.371,9.724,0.02 2460011.51,9.954,0.01
  2460011.944,9.829,0.02 2460012.603,9.783,0.02 2460012.653,9.726,0.01 2460012.742,9.788,0.01
  2460013.561,10.196,0.02 2460013.89,9.762,0.01 2460014.751,9.872,0.01 2460014.902,10.216,0.02
  2460015.083,9.997,0.02 2460015.188,9.742,0.02 2460016.193,10.214,0.02 2460016.628,9.764,0.01
  2460017.361,9.887,0.01 2460017.713,9.948,0.01 2460017.905,9.716,0.01 2460018.5,9.721,0.02
  2460019.162,9.694,0.01 2460020.227,10.151,0.02 2460021.104,9.717,0.02 2460021.752,9.703,0.01
  2460021.771,9.705,0.01 2460022.383,9.719,0.01 2460023.226,10.011,0.01 2460024.285,9.771,0.02
  2460025.997,10.339,0.02 2460026.381,9.72,0.01 2460026.592,10.184,0.01 2460026.859,9.83,0.02
  2460026.949,9.704,0.01 2460027.192,10.201,0.02 2460027.628,9.675,0.02 2460027.715,9.779,0.01
  """

test "a candidate that's half of a binary's period is flagged, and keeps its rank" with scenarios {
  with_tool(() => {
    write_star(binary_rows)
    expect run_command("find star.csv --min-period 0.4 --max-period 3 --top 2") == CommandResult {
      stdout: """
        Measurements: 60 over 27.522 days
        Searched:     periods from 0.4 to 3 days, at 598 frequencies

        Rank  Period (days)  Cycles/day  Power   Amplitude  Flags
          #1  0.64998444     1.5384984   0.9667  0.285      possible alias of an unlisted peak; twice this period (1.2999689) fits better
          #2  0.43161339     2.3168883   0.2053  0.128

        Use --top 5 to see the unlisted peaks.

        """,
    }
  })
}

// Half of this star's period may be listed at any rank, since a faster wave is added to it.
test "each listed candidate is flagged just if a plain model fits twice its period better" (
  seed: u16,
  tenths: Tenths,
  top: ListSize,
) with scenarios {
  with_tool(() => {
    star = binary(random_times(40, 12.0, seed), period: 1.3).map(each => Measurement {
      ..each,
      brightness: each.brightness + F64(tenths) / 20.0 * (tau * 5.0 * each.time / 1.3).sin(),
    })

    write_star(rows_of(star))
    for each in read_ranking(run_command("find star.csv --min-period 0.2 --top {top}").stdout) {
      is_flagged = each.other_flags.any(flag => flag.starts_with("twice this period ("))
      if each.period > span_of(star) / 4.0 {
        expect not is_flagged
        continue
      }

      // The period is printed to eight digits, which can move a scatter a little.
      (doubled, own) = (model_scatter(star, 2.0 * each.period), model_scatter(star, each.period))
      if not doubled.is_near(0.8 * own, 1e-5) { expect is_flagged == (doubled < 0.8 * own) }
    }
  })
}

// The reciprocal of this search's lowest frequency is too large for a float.
test "a candidate of the longest period that can be asked for isn't doubled" with scenarios {
  with_tool(() => {
    write_star(List.filled_by(30, i => "{F64(i) * 1e306},{i},0.1").join(" "))
    outcome = run_command("find star.csv --min-period 1e307 --max-period {F64.max_value()}")
    expect outcome.exit_code == 0 and not outcome.stdout.contains("twice")
  })
}

test "a fold on half of a binary's period suggests the whole" with scenarios {
  with_tool(() => {
    write_star(binary_rows)
    expect run_command("fold star.csv --period 0.65 --bins 5") == CommandResult {
      stdout: """
        Measurements: 60 over 27.522 days
        Period:       0.65 days
        Epoch:        2460000.193000 (bjd)

        Phase  Count  Brightness  Uncertainty  Curve
        0.000  23     9.76756     0.0026       *
        0.200  11     9.7804      0.00338      .*
        0.400  9      10.0459     0.00385      .......................*
        0.600  9      10.2431     0.00436      ........................................*
        0.800  8      10.0208     0.00485      .....................*

        Twice this period fits better (scatter 0.0104 against 0.0324). Try --period 1.3.

        """,
    }
  })
}

test "a fold on a binary's whole period doesn't suggest twice that" with scenarios {
  with_tool(() => {
    write_star(binary_rows)
    expect run_command("fold star.csv --period 1.3 --epoch 2460000") == CommandResult {
      stdout: """
        Measurements: 60 over 27.522 days
        Period:       1.3 days
        Epoch:        2460000.000000 (bjd)

        Phase  Count  Brightness  Uncertainty  Curve
        0.000  1      10.342      0.02         ........................................*
        0.050  0
        0.100  1      9.955       0.01         ................*
        0.150  5      9.86136     0.00603      ..........*
        0.200  3      9.719       0.00816      .*
        0.250  3      9.70033     0.00667      *
        0.300  3      9.82844     0.00667      ........*
        0.350  1      9.887       0.01         ............*
        0.400  2      10.0816     0.00894      ........................*
        0.450  5      10.2091     0.00603      ................................*
        0.500  1      10.217      0.01         ................................*
        0.550  3      10.1182     0.00816      ..........................*
        0.600  5      9.96773     0.00603      .................*
        0.650  6      9.7695      0.00577      ....*
        0.700  8      9.70935     0.00392      .*
        0.750  3      9.74389     0.00667      ...*
        0.800  2      9.8575      0.00707      ..........*
        0.850  3      9.99067     0.00577      ..................*
        0.900  3      10.2327     0.00816      .................................*
        0.950  2      10.319      0.00894      .......................................*

        Twice this period isn't clearly better (scatter 0.0102 against 0.0104).

        """,
    }
  })
}
