log 1 33ef48f202000000000000000c00000000000080030412d80412f4035d1715a7
log 2 7b2ece1b03000000000000000c00000000000080030412f40312a006a4ed363b
log 3 f81d1e24040000000000000008000000000000800208040e7888a32d
pages 0 1dc70d8d73756d6d6172793203000000000000000900000000000000080000000000000074f407b7
pages 8 1dc70d8d73756d6d6172793203000000000000000900000000000000080000000000000074f407b7
pages 24 01000000000000000900000000000000640000000000000002000000000000000900000000000000900100000000000003000000000000000d00000000000000ceffffffffffffff
pages 32 020000000000000000000000000000009001000000000000ffffffffffffff7f0200000000000000640000000000000001000000000000002c010000000000000100000000000000000000000000000000000000000000000000000000000000000000000000000000000000000000000000000000000000000000000000000000000000000000000000000000000000000000000000000000000000000000000000000000000000ffffffffffffff7f0200000000000000d3feffffffffffff01000000000000009bffffffffffffff010000000000000000000000000000000000000000000000000000000000000000000000000000000000000000000000000000000000000000000000000000000000000000000000000000000000000000000000000000000000000000000000000000000000000009000000000000000100000000000000ffffffffffffffffceffffffffffffffffffffffffffff7f0100000000000000ceffffffffffffff010000000000000000000000000000000000000000000000000000000000000000000000000000000000000000000000000000000000000000000000000000000000000000000000000000000000000000000000000000000000000000000000000000000000000000000000000000000000000000000000ffffffffffffff7f010000000000000031
pages 33 0100000000000000000000000000000000000000000000000000000000000000000000000000000000000000000000000000000000000000000000000000000000000000000000000000000000000000000000000000000000000000000000000000000000000000000000000000000000000000000000000d
pages 40 0c000000000000000000000000000000000000000400000000000000ebf95d50
pages 48 7b0000000000000000000000000000000000000085c0578f90af992bbafad2016246726567696f6e46696e636f6d6582b69245dd82192445e482766b87ab021b8941f99800821e67b7e30000006247726567696f6e73829b52b4d882b69245dd82192445e482766b87ab051b94bf187402821e67b7e301018360246c6908f146696e636f6d65076146726567696f6e
pages 56 0c000000000000000000000000000000000000000300000000000000b6287e5e
pages 64 7b0000000000000000000000000000000000000085c0578f90af992bbafad2036246726567696f6e46696e636f6d6582b69245dd82192445e482766b87ab071b4215b51e03821e67b7e30303006247726567696f6e73829b52b4d882b69245dd82192445e482766b87ab051b94bf187402821e67b7e301018360246c6908f146696e636f6d65076146726567696f6e
