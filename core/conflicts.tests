import ./rule_list

fn conflict_in(names: [Str], texts: [Str]) -> Conflict? { find(rule_list.read(names, texts)) }

test "brackets that obey the Jacobi identity don't conflict" {
  expect conflict_in(["f", "h", "e"], ["[e, f] = h", "[h, e] = 2*e", "[h, f] = -2*f"]) is none
  expect conflict_in(["x", "y", "z"], ["[x, y] = z", "[y, z] = x", "[z, x] = y"]) is none
}

test "a conflict shows both results" {
  found = conflict_in(["x", "y", "z"], ["[y, x] = 1", "z*x = 2*x*z"])
  expect found
    == Conflict { product: "z*y*x", left_first: "2*x*y*z + 2*z", right_first: "2*x*y*z + z" }
}

test "a conflict is found among operators that aren't next to each other" {
  names = ["a", "f", "b", "h", "c", "e", "d"]
  expect conflict_in(names, ["[e, f] = h", "[h, e] = 2*e", "[h, f] = -3*f"])?.product == "e*h*f"
}

test "a pair with no rule commutes, and that can conflict" {
  // If t commutes with x and y, then it has to commute with what their swap leaves.
  expect conflict_in(["x", "y", "z", "t"], ["[y, x] = z", "[t, z] = 1"])?.product == "t*y*x"
}

test "factors alone never conflict, and nor do fewer than three operators" {
  expect conflict_in(["x", "y", "z"], ["y*x = 2*x*y", "z*x = -x*z", "z*y = y*z/3"]) is none
  expect conflict_in(["x", "y"], ["y*x = 5*x*y + x^2 - y + 1"]) is none
  expect conflict_in([], []) is none
}

test "a square can conflict with a swap on either side of it, or with itself" {
  expect conflict_in(["x", "D"], ["[D, x] = 1", "x^2 = 0"])
    == Conflict { product: "D*x*x", left_first: "2*x", right_first: "0" }
  expect conflict_in(["x", "y"], ["y*x = 2*x*y", "y^2 = 1"])
    == Conflict { product: "y*y*x", left_first: "x", right_first: "4*x" }
  expect conflict_in(["x", "y"], ["y*x = -x*y", "y^2 = x"])
    == Conflict { product: "y*y*y", left_first: "x*y", right_first: "-x*y" }
}

test "a square can conflict with a pair that has no rule" {
  expect conflict_in(["x", "y", "D"], ["[D, x] = 1", "y^2 = x"])?.product == "D*y*y"
  expect conflict_in(["x", "D", "y"], ["[D, x] = 1", "y^2 = D"])?.product == "y*y*x"
}

test "a square of 0 goes with any factor" {
  expect conflict_in(["x", "y"], ["y*x = 2*x*y", "y^2 = 0"]) is none
}
