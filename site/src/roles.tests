test "every surface has some text that's checked on it" {
  for surface in standard_roles.filter(role => role.kind == :surface) {
    expect standard_roles.any(role => role.kind == :text and sits_on(role).has(surface))
  }
}
