// How far back a curve looks. A counter that has hired more staff shouldn't be judged by last year.
pub table Period | label: Str | days: Int? {
  all_time       | "All time" | none
  last_90_days   | "90 days"  | 90
  last_30_days   | "30 days"  | 30
}
