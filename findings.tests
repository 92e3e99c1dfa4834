import ./tests/reading { found_teeth, verdicts }

// A shaft with one gear, whose residual of 64 points is 0 but for `marks`. Each of those is a
// point, its height and its score. `echoes` has the ones that are known to be echoes.
data Sketch {
  ratio: Ratio = direct,
  teeth: Int = 8,
  marks: List<(Int, F64, F64)>,
  echoes: List<Int> = [],
}

const half_speed = Ratio { turns: 1, tach_turns: 2 }

fn gather(sketches: [Sketch]) -> Report {
  gears = List.filled_by(sketches.size, shaft => Gear { shaft, teeth: sketches[shaft].teeth })
  var shafts = List<Shaft>(), traces = List<Trace?>()
  for number, sketch in sketches {
    var residual = List.filled(64, 0.0), scores = List.filled(64, 0.0)
    for (point, height, score) in sketch.marks {
      (residual[point], scores[point]) = (height, score)
    }

    own = List.filled_by(64, point => if sketch.echoes.has(point) { 0.0 } else { residual[point] })

    var ranked = teeth.rank(scores, number, gears)
    teeth.mark(edit ranked, 6.0)
    shafts.push(Shaft { verdict: :suspect, ratio: sketch.ratio, residual, teeth: ranked })
    traces.push(Trace {
      ratio: sketch.ratio,
      turns: [0, 1],
      tooth_counts: [sketch.teeth],
      sources: [],
      without_knocks: residual,
      residual,
      units: List.filled(64, 0.1),
      scores,
      left_out: List.filled(64, 0.0),
      echo: List.filled_by(64, point => residual[point] - own[point]),
      own,
      is_damage: List.filled_by(64, point => own[point] != 0.0 and scores[point] >= 6.0),
    })
  }

  findings = gather_findings(edit shafts, traces, gears)
  Report { pulses: [], shafts, findings }
}

test "findings of one height go by shaft, and then by angle" {
  report = gather([
    Sketch { marks: [(40, 1.0, 9.0), (16, -1.0, 7.0)] },
    Sketch { ratio: half_speed, marks: [(0, 1.0, 20.0), (48, 2.0, 6.0)] },
  ])

  expect report.findings.map(found => (found.shafts[0], found.angle))
    == [(1, 270.0), (0, 90.0), (0, 225.0), (1, 0.0)]
}

test "a finding's height may be at another point than its score, but neither is an echo's" {
  marks: List<(Int, F64, F64)> = [(16, 1.0, 9.0), (17, -2.0, 5.0), (25, 1.0, 7.0), (30, 3.0, 30.0)]
  [found] = gather([Sketch { marks, echoes: [30] }]).findings else panic("there's one")
  expect (found.angle, found.score, found.height) == (90.0, 9.0, 2.0)
}

test "an echo doesn't join the faults on each side of it" {
  report = gather([
    Sketch { marks: [(40, 3.0, 30.0)] },
    Sketch {
      ratio: half_speed,
      marks: [(12, 2.0, 20.0), (20, 3.0, 30.0), (28, 1.0, 10.0)],
      echoes: [20],
    },
  ])

  expect report.shafts[1].teeth[..3].map(tooth => (tooth.number, tooth.finding))
    == [(2, 0), (1, 1), (3, 2)]
}

test "a chip that shares its only tooth with a higher echo leaves its shaft masked" {
  report = gather([
    Sketch { marks: [(40, 3.0, 30.0)] },
    Sketch { ratio: half_speed, marks: [(17, 1.0, 10.0), (20, 3.0, 30.0)], echoes: [20] },
  ])

  expect found_teeth(report) == [(0, 5)] and verdicts(report) == [:suspect, :untested(:masked)]
}

test "marks are reported even if they all seem to be echoes" {
  report = gather([Sketch { marks: [(40, 3.0, 30.0)], echoes: [40] }])
  expect report.findings.map(found => (found.angle, found.height)) == [(225.0, 3.0)]
}

test "shafts of one speed go by their largest gear, and are named only where they're marked" {
  report = gather([
    Sketch { marks: [(9, 2.0, 20.0), (17, 1.0, 10.0)] },
    Sketch { teeth: 16, marks: [(9, 3.0, 15.0), (17, 1.0, 12.0), (48, 0.5, 6.0)] },
  ])

  expect report.findings.map(found => (found.shafts, found.height, found.score))
    == [([0, 1], 3.0, 20.0), ([0, 1], 1.0, 12.0), ([1], 0.5, 6.0)]
}
