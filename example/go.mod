module example.com/notas

go 1.21
