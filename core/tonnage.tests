const chicago: ContractSize = 136.077711

test cover {
  0, chicago           => Cover { target: 0, carried: 0 }
  136.077710, chicago  => Cover { target: 0, carried: 136.077710 }
  136.077711, chicago  => Cover { target: -1, carried: 0 }
  60_000, chicago      => Cover { target: -440, carried: 125.807160 }
  -136.077710, chicago => Cover { target: 0, carried: -136.077710 }
  -300, chicago        => Cover { target: 2, carried: -27.844578 }
}

test "the largest position fits, even in the smallest contracts" {
  expect cover(1_000_000_000_000, 0.000001).target == -1_000_000_000_000_000_000
}
