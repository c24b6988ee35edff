import ./input { read_blocks, read_network }

test "a mark with no block, or with two, is a junction" {
  network = read_network("from,to,difference,length\nA,B,1,1\nC,D,1,1\n", Map())
  listings = read_blocks("mark,block\nA,x\nB,\nC,x\nC,y\nC,x\nD,y\nD,y\nB,x\n")
  expect proposal(network, listings)
    == Proposal { block_names: ["x", "y"], homes: [:block(0), :junctions, :junctions, :block(1)] }
}
