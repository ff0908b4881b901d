part of parts

proof fn lacks_a_cell(shares: [Region], region: Region) {
  require shares.size <= 1, every share in shares { not share.includes(region) }
  claim any x: Int, y: Int, z: Int {
    region.has(x, y, z) and every share in shares { not share.has(x, y, z) }
  }

  prove region.has(region.x.first, region.y.first, region.z.first)
}
