log 0 71c5c66c01000000000000000a00000000000080020212f0900ae9c3c7d8
log 1 aa77d05a02000000000000000800000000000080020412115f496b93
pages 0 ce355b7473756d6d6172793304000000000000000700000000000000060000000000000076d8e1f5020000000000000002000000000000003218fb50cb4c9c1a
pages 8 ce355b7473756d6d6172793304000000000000000700000000000000060000000000000076d8e1f5020000000000000002000000000000003218fb50cb4c9c1a
pages 24 3a0000000000000000000000000000000000000085c0578f90af992bbafad2006246726567696f6e46696e636f6d6582b69245dd82192445e482766b87ab021b8941f99800821e67b7e300000060
pages 32 010000000000000000000000000000003844010000000000ffffffffffffff7f01000000000000003844010000000000010000000000000000000000000000000000000000000000000000000000000000000000000000000000000000000000000000000000000000000000000000000000000000000000000000000000000000000000000000000000000000000000000000000000000000000000000000000000000000000000ffffffffffffff7f0100000000000000c7bbfeffffffffff01000000000000000000000000000000000000000000000000000000000000000000000000000000000000000000000000000000000000000000000000000000000000000000000000000000000000000000000000000000000000000000000000000000000000000000000000000000000000000000000009
pages 40 0c000000000000000000000000000000000000000400000000000000d4df25bc
pages 48 7b0000000000000000000000000000000000000085c0578f90af992bbafad2016246726567696f6e46696e636f6d6582b69245dd82192445e482766b87ab021b8941f99800821e67b7e30000006247726567696f6e73829b52b4d882b69245dd82192445e482766b87ab051bf29ca01001821e67b7e301018360246c6908f146696e636f6d65076146726567696f6e
