
987806753 6224 5 3 5928
55
