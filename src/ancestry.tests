test "what's inside a folder goes where it does" {
  (a, b, inner) = (1, 2, 3)
  var ancestry = Ancestry()
  expect ancestry.path(root).is_empty() and ancestry.is_within(root, root)
  ancestry.place(a, root, "a")
  ancestry.place(b, root, "b")
  ancestry.place(inner, b, "iç")
  expect ancestry.path(inner) == "b/iç".bytes and not ancestry.is_within(inner, a)

  ancestry.place(b, a, "B")
  expect ancestry.path(inner) == "a/B/iç".bytes
  expect ancestry.is_within(inner, each(root, a, b, inner)) and not ancestry.is_within(a, b)
}
