test "hosts with consecutive addresses don't pile up in a bucket, whatever the seed" {
  for seed in 0..300 {
    var dice = Dice.new(u64(seed))
    hasher = Hasher.new(1024, dice.roll())
    var chains = List.filled(hasher.bucket_count(), 0)
    for host in 0..1024 { chains[hasher.bucket(u64(0x0a00_0000 + host))] += 1 }
    expect chains.all(size => size <= 10)
  }
}
