# Two of the three servers stop, and so does a disk. The last server is wiped soon after.
disks 3

plan north alder fish, then peas
plan north birch peas, then fish
plan north cedar ice cream only

plan south alder butter, then cheese
plan south birch cheese, then yogurt
plan south cedar yogurt, then butter

fail 2 at 30
stop alder at 110
stop cedar at 110
wipe birch at 120
