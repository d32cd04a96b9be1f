# The rest of the night in cut-short.txt. The disks are back, but now alder is off.
disks 3
plan north alder fish
plan north birch corn
plan south alder milk
plan south birch cream
stop alder at 0
