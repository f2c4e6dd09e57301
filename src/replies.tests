test "the owner's mood follows the score" {
  expect owners_verdict(each(-9, -1)).contains("weeps with joy")
  expect owners_verdict(0).contains("almost smiles")
  expect owners_verdict(each(1, 2)).contains("squints")
  expect owners_verdict(each(3, 99)).contains("lie down")
}
