disks 3
plan north alder fish
plan north birch peas
fail 2 at 0
