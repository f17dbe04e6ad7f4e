// What the budget's terms for cutoffs come to, for Int and F64 gains.

part of lazygreedy

// The default, `no_cutoff`, is a threshold, and so is `gain => gain <= n`.
internal proof fn plain_cutoffs_are_thresholds(whole: Int, float: F64) {
  claim is_threshold<Int>(no_cutoff) and is_threshold<Int>(gain => gain <= whole)
  claim is_threshold<F64>(no_cutoff) and is_threshold<F64>(gain => gain <= float)
}

// The code and its claims both ask `is_positive`, so this says what that means.
internal proof fn worthwhile_gains_are_above_zero(whole: Int, float: F64) {
  claim is_worthwhile(whole, no_cutoff) == (whole > 0)
  claim is_worthwhile(float, no_cutoff) == (float > 0.0)
}
