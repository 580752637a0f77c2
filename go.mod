module preflight

go 1.23
