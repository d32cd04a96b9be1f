test "a write changes only its sender's block" (block: Block) {
  var disk = Disk.new(2)
  expect disk.perform(1, :write(block)) == :written(block)
  expect disk.perform(0, :read(1)) == :read(block)
  expect disk.perform(1, :read(0)) == :read(Block.blank())
}
