// The terms that the claims on a fading summary are stated in.

part of fading_summary

// Says that this has the half-life of `a`, and the count, range and latest time of both together.
internal spec fn FadingSummary.joins(self, a: FadingSummary, b: FadingSummary) -> Bool {
  @half_life == a.half_life
    and @count == a.count + b.count
    and if a.count == 0 or b.count == 0 {
      identical(self, if b.count == 0 { a } else { b })
    } else {
      @latest == max(a.latest, b.latest)
        and @lowest == min(a.lowest, b.lowest)
        and @highest == max(a.highest, b.highest)
    }
}
