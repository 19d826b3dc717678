module invconv

go 1.23
