test "a kind's own word outweighs any hint at another, before it or after" {
  kind = each(Device.all)
  hint = each(Device.all.flat_map(device => hints(device).words().map(word => "{word}")))
  expect named_in("{hint}-{kind.name}.tcx") == kind and named_in("{kind.name} {hint}") == kind
}
