import ./shuffle { Count }

// What a call of `exclude` did.
pub data Exclusion<Value> {
  // How many available values it took out of the domain.
  removed: Count,
  // The dealt values that it covers, once each and in ascending order. They're still dealt.
  dealt: List<Value>,
}
