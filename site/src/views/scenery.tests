// Both arcs run down and back up the same side at the new moon, and so enclose nothing.
expect lit_side(0, 10.0) == "M0 -10A10 10 0 0 1 0 10A10.00 10 0 0 0 0 -10Z"
expect lit_side(25, 10.0).starts_with("M0 -10A10 10 0 0 1 0 10A0.00 10")
expect lit_side(50, 10.0) == "M0 -10A10 10 0 0 0 0 10A10.00 10 0 0 0 0 -10Z"
expect lit_side(75, 10.0).starts_with("M0 -10A10 10 0 0 0 0 10A0.00 10")
