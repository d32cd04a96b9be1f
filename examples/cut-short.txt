# Birch is off, and two disks fail while alder is finishing the north door.
disks 3
plan north alder fish
plan north birch peas
plan south alder milk
plan south birch eggs
stop birch at 0
fail 2 at 12
fail 3 at 12
