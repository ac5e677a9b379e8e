const saved = Records {
  varieties: Map.of_pairs([("Red Naomi", 100), ("Rosé", 100)]),
  losses: Map.of_pairs([("Gone", 10)]),
}

expect Scope.named(none, saved) == :whole_farm
expect Scope.named("red NAOMI", saved) == :only("Red Naomi")
expect Scope.named("ROSÉ", saved) == :only("Rosé")

test "only the whole name of one variety is known" {
  name = each("", "Red", "Rose", "Red Naomi,Rosé", "Gone")
  expect Scope.named(name, saved) fails UnknownVariety { .. }
}
