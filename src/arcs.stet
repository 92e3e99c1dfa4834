// Rows of neighboring teeth on a gear, and the points of a trace that they cover.

// `size` teeth from `first` on, of a gear that has `teeth`. It may cross the end of the turn.
pub data Arc { first: Size, size: Size, teeth: Size } where first < teeth and 1 <= size <= teeth

// Returns the tooth that's in mesh at one of a turn's `points`.
pub fn tooth_at(point: Size, points: Size, teeth: Int) -> Int {
  proved require point < points and teeth > 0
  claim 0 <= result < teeth
  claim result * points <= point * teeth < (result + 1) * points

  Int(i128(point) * teeth / points)
}

// Returns `tooth`, with the marked teeth that follow on from it in each direction.
pub fn around(tooth: Size, is_marked: [Bool]) -> Arc {
  proved require tooth < is_marked.size

  teeth = is_marked.size
  var first = tooth, size = 1
  while size < teeth and is_marked[(first + teeth - 1) % teeth] {
    (first, size) = ((first + teeth - 1) % teeth, size + 1)
  }

  while size < teeth and is_marked[(first + size) % teeth] { size += 1 }

  Arc { first, size, teeth }
}

pub fn Arc.covers(self, point: Size, points: Size) -> Bool {
  proved require point < points

  @has(tooth_at(point, points, @teeth))
}

fn Arc.has(self, tooth: Size) -> Bool { (tooth - @first).floor_mod(@teeth) < @size }

// Whether two arcs of one gear share a tooth.
pub fn Arc.overlaps(self, other: Arc) -> Bool { @has(other.first) or other.has(@first) }

// Returns those of a turn's `points` that the arc covers, from its start to its end, with up to
// `margin` more on each side.
pub fn Arc.points(self, points: Size, margin: Size = 0) -> List<Size> {
  proved require points > 0
  claim every point in result { point < points }
  claim if margin > 0 or @size * points >= @teeth { result.size > 0 }

  start = Int((i128(@first) * points + @teeth - 1) / @teeth) - margin
  end = Int((i128(@first + @size) * points + @teeth - 1) / @teeth) + margin
  var covered = List<Size>()
  for point in start..min(end, start + points) { covered.push(point.floor_mod(points)) }
  covered
}
