// Lemmas about fractions, for the proofs in geometry.stet.
part of geometry

spec fn is_in_order(a: Fraction, b: Fraction) -> Bool { a.top * b.bottom <= b.top * a.bottom }

spec fn Span.has(self, t: Fraction) -> Bool { is_in_order(@near, t) and is_in_order(t, @far) }

proof fn order_is_transitive(a: Fraction, b: Fraction, c: Fraction) {
  about is_in_order(a, b), is_in_order(b, c)
  claim if is_in_order(a, b) and is_in_order(b, c) { is_in_order(a, c) }
}

// `climb` and `rise` are the heights of the eye and the roof above the target. If the line is under
// the roof at `t`, it's also under a higher roof nearer the target, and a lower roof farther away.
proof fn edge_is_blocked_too(climb: Int, rise: Int, t: Fraction, edge: Fraction) {
  require climb * t.top <= rise * t.bottom
  require if rise >= 0 { is_in_order(edge, t) } else { is_in_order(t, edge) }
  claim climb * edge.top <= rise * edge.bottom
}
